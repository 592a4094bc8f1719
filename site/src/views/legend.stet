// The key to the three kinds of seam, with every pair of motions that makes each.
import ../drawing/colors
import ../rules/motion { Direction, SeamKind, seam_kind }
import ./tile { Tile }

table meaning(kind: SeamKind) -> Str {
  :separating => "The gap widens."
  :closing    => "The gap narrows."
  :slipping   => "They pass side by side."
}

// The arrowheads that a seam has on the lake.
table signs(kind: SeamKind) -> Literal {
  :separating => "M12 5v9l-7-4.5z M12 18v9l-7-4.5z M20 5v9l7-4.5z M20 18v9l7-4.5z"
  :closing    => "M5 5v9l7-4.5z M5 18v9l7-4.5z M27 5v9l-7-4.5z M27 18v9l-7-4.5z"
  :slipping   => "M6 13h6l-3-10z M6 19h6l-3 10z M20 13h6l-3-10z M20 19h6l-3 10z"
}

pub view Legend() {
  <ul class="legend" aria-label="Kinds of seam">
    for kind in SeamKind.all {
      <li class="kind-{kind.name}" style.color={colors.of_seam(kind)}>
        <svg class="sign" viewBox="0 0 32 32" aria-hidden="true">
          <path d={signs(kind)} fill="currentColor"/>
          <rect x="14.5" width="3" height="32" rx="1.5" fill="currentColor"/>
        </svg>
        <p><strong>{kind.name}</strong>" "<span>{meaning(kind)}</span></p>
        <div class="pairs">
          for west in Direction.all {
            for east in Direction.all if seam_kind(west, east, :east) == kind {
              <svg
                viewBox="0 0 43 20"
                role="img"
                aria-label="{west.name} on the left, {east.name} on the right"
              >
                <Tile x={0} direction={west}/>
                <rect x="20.5" width="2" height="20" fill="currentColor"/>
                <Tile x={23} direction={east}/>
              </svg>
            }
          }
        </div>
      </li>
    }
  </ul>
}
