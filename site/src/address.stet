// The page's address, which names a lake so that it can be shared.
import router
import ./logic/lakes { Lake }

live name = router.query("lake") else ""

pub live named_lake = lakes.from_slug(@name)

// An address with no name at all isn't a bad link.
pub live is_bad_link = @named_lake is none and not @name.is_empty()

pub fn go_to(lake: Lake) { router.push("?lake={lake.slug()}") }

// Unlike `go_to`, this leaves no step for Back.
pub fn correct_to(lake: Lake) { router.replace("?lake={lake.slug()}") }
