// Flooding outward from some cells, and the proof that it misses none that are in reach.
import ./grid { Cell, Edge }
import ./motion { Direction }

// Each cell touches an earlier one.
pub spec fn is_joined(cells: [Cell]) -> Bool {
  every later in 1..cells.size {
    any earlier in 0..later { cells[earlier].is_beside(cells[later]) }
  }
}

pub spec fn count_outside(cells: [Cell], known: [Cell]) -> Int {
  cells.count(cell => not known.has(cell))
}

// Whether `after` has `before`, and each cell of the region that's next to its part of `before`.
spec fn spreads_through(region: [Cell], before: [Cell], after: [Cell]) -> Bool {
  (every cell in before { after.has(cell) }) and every near in region {
    every far in region {
      if before.has(near) and near.is_beside(far) { after.has(far) }
    }
  }
}

// Each step of a flood finds at least one more cell of a joined region, until it has them all.
proof fn a_step_gains(region: [Cell], before: [Cell], after: [Cell]) {
  require region.size > 0 and before.has(region[0]) and is_joined(region)
  require spreads_through(region, before, after)
  claim count_outside(region, after) <= max(count_outside(region, before) - 1, 0)

  if region.size > 1 { a_step_gains(region[..region.size - 1], before, after) }
}

// A joined region that begins among the starts, and has no wall in the way of its other cells.
pub spec fn is_open(region: [Cell], starts: [Cell], can_cross: fn(Edge) -> Bool) -> Bool {
  region.size > 0 and starts.has(region[0]) and is_joined(region) and every near in region {
    every far in region {
      every side: Direction {
        if Edge { near, side }.leads_to(far) and not starts.has(far) {
          can_cross(Edge { near, side })
        }
      }
    }
  }
}

// Each cell after the starts was reached from an earlier one, over an edge that can be crossed.
pub spec fn came_by_crossing(
  found: [Cell],
  start_count: Size,
  can_cross: fn(Edge) -> Bool,
) -> Bool {
  every at in start_count..found.size {
    any from in 0..at {
      any side: Direction {
        Edge { near: found[from], side }.leads_to(found[at])
          and can_cross(Edge { near: found[from], side })
      }
    }
  }
}

spec fn has_crossed(found: [Cell], edge: Edge, can_cross: fn(Edge) -> Bool) -> Bool {
  every far: Cell {
    if edge.leads_to(far) { found.has(far) or not can_cross(edge) }
  }
}

// Every way out of the first `count` cells has been taken.
spec fn has_explored(found: [Cell], count: Int, can_cross: fn(Edge) -> Bool) -> Bool {
  0 <= count <= found.size and every at in 0..count {
    every side: Direction {
      has_crossed(found, Edge { near: found[at], side }, can_cross)
    }
  }
}

// The cells that can be reached from `starts` in at most `max_steps`, nearest first.
pub fn flood(starts: [Cell], max_steps: Int, can_cross: fn(Edge) -> Bool) -> List<Cell> {
  claim result.size >= starts.size and result[..starts.size] == starts
  claim every at in starts.size..result.size { not result[..at].has(result[at]) }
  claim came_by_crossing(result, starts.size, can_cross)
  claim every region: List<Cell> {
    if is_open(region, starts, can_cross) and count_outside(region, starts) <= max_steps {
      count_outside(region, result) == 0
    }
  }

  var found: List<Cell> = starts, done = 0
  for step in 0..max_steps {
    invariant has_explored(found, done, can_cross)
      and came_by_crossing(found, starts.size, can_cross)
    invariant every region: List<Cell> {
      if is_open(region, starts, can_cross) {
        count_outside(region, found) <= max(count_outside(region, starts) - step, 0)
      }
    }

    spec before = found
    frontier_end = found.size
    for index in done..frontier_end {
      invariant found.size >= frontier_end and found[..frontier_end] == before
      invariant has_explored(found, index, can_cross)
        and came_by_crossing(found, starts.size, can_cross)

      for turn, side in Direction.all {
        invariant found.size >= frontier_end and found[..frontier_end] == before
        invariant has_explored(found, index, can_cross)
          and came_by_crossing(found, starts.size, can_cross)
        invariant every tried in Direction.all[..turn] {
          has_crossed(found, Edge { near: before[index], side: tried }, can_cross)
        }

        edge = Edge { near: found[index], side }
        if not found.has(edge.far()) and can_cross(edge) { found.push(edge.far()) }
      }
    }

    prove every region: List<Cell> {
      if is_open(region, starts, can_cross) {
        count_outside(region, found) <= max(count_outside(region, before) - 1, 0)
      }
    } by {
      a_step_gains(region, before, found)
    }

    done = frontier_end
  }

  found
}
