// The button that names the lake, and the list of all the others.
import icons { Icon }
import widgets/dialog
import ../address
import ../game
import ../logic/lakes { Lake, Volcano }

const lakes_per_row = 8

pub view Atlas() {
  var is_open = false

  <button class="opener" aria-haspopup="dialog" on.click={@is_open = true}>
    <Icon name={icons.mountain}/>{game.lake.title()}<Icon name={icons.chevron_down}/>
  </button>
  if @is_open {
    <dialog.Dialog class="atlas" aria-label="Choose a lake" on.close={@is_open = false}>
      <header class="dialog-title">
        <h2>"Choose a lake"</h2>
        <button class="ghost icon" aria-label="Close the list" on.click={@is_open = false}>
          <Icon name={icons.x}/>
        </button>
      </header>
      <Range
        title="Lessons"
        detail="Start here"
        listed={[Lake.lesson(1), :lesson(2), :lesson(3)]}
        on.pick={@is_open = false}
      />
      for volcano in Volcano.all {
        recipe = lakes.recipe(volcano)
        <Range
          title={volcano.title}
          detail="{volcano.level}, {recipe.columns} × {recipe.rows}"
          listed={lakes_at(volcano)}
          on.pick={@is_open = false}
        />
      }
    </dialog.Dialog>
  }
}

// Another row appears once the last lake of a row is solved.
fn lakes_at(volcano: Volcano) -> List<Lake> {
  var count = lakes_per_row
  while game.has_solved(:wild(volcano, count)) { count += lakes_per_row }
  List.filled_by(count, index => Lake.wild(volcano, index + 1))
}

view Range(title: Str, detail: Str, listed: [Lake], on.pick) {
  <div class="range">
    <p><strong>{title}</strong><small>{detail}</small></p>
    <div class="lakes">
      for index, lake in listed key index {
        <button
          class="lake"
          class.primary={game.has_solved(lake)}
          aria-label={if game.has_solved(lake) { "{lake.title()}, solved" } else { lake.title() }}
          aria-current={if lake == game.lake { "true" }}
          on.click={
            address.go_to(lake)
            on.pick()
          }
        >
          "{index + 1}"
        </button>
      }
    </div>
  </div>
}
