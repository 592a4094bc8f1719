// The player's work on a lake. Each kind of move that changes it has a part of its own.
import ../rules/flooding { flood }
import ../rules/grid { Cell, Edge, outer_edges }
import ../rules/motion { Direction }
import ../rules/puzzle { Puzzle }
import ../rules/sketch { Refusal, Sketch }

part spreading, directions, borders

// Drawn borders are kept normalized. They're a way to mark plates out, and only plates are judged.
pub data Board { sketch: Sketch, drawn_borders: Set<Edge> = Set() }

pub fn Board.new(take puzzle: Puzzle) -> Board { Board { sketch: Sketch(puzzle) } }
