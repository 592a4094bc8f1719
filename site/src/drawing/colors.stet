// The colors that mean something, for the canvas and for the markup beside it.
import ../rules/motion { Direction, SeamKind }

pub const chalk = "#fff6ea"
pub const soot = "#120c0e"
pub const paper = "#deceb0"
pub const alarm = "#ff3838"

pub table of_seam(kind: SeamKind) -> Literal {
  :separating => "#ffe14d"
  :closing    => "#ff6fb5"
  :slipping   => "#5fe3ff"
}

pub table of_arrow(direction: Direction) -> Literal {
  :north => "#a3c8ff"
  :east  => "#ffd596"
  :south => "#dcb4ff"
  :west  => "#9be8c2"
}

// A plate is plain ash until it has a direction.
pub fn of_slab(direction: Direction?) -> Literal {
  match direction else return "#57504f" {
    :north => "#34527f"
    :east => "#7d5c2c"
    :south => "#5d407c"
    :west => "#2c6653"
  }
}
