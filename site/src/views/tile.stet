import ../drawing/colors
import ../rules/motion { Direction }

// A little plate with its arrow, 20 units square, to go inside an <svg>.
pub view Tile(direction: Direction, x: Int = 0) {
  <g transform="translate({x + 10} 10) rotate({90 * Int(direction)})">
    <rect x="-10" y="-10" width="20" height="20" rx="3" fill={colors.of_slab(direction)}/>
    <path
      d="M0 5V-5M-4-1L0-5L4-1"
      fill="none"
      stroke={colors.of_arrow(direction)}
      stroke-width="1.8"
      stroke-linecap="round"
      stroke-linejoin="round"
    />
  </g>
}
