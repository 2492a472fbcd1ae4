// Shares the width of page 1 among its columns, so that a deep chart's titles can still be read.
import unicode
import ./org { Org }

// How much of each title has to show, in characters.
const title_characters = 12

const max_holder = 20
const max_flags = 24

// Room for "!" and an ellipsis.
const min_flags = 2

// The gaps between the five columns, and the scroll bar.
const margins = 5

// The most that each column could need, in any draft. It's stored, since it takes a look at every
// row.
pub data Needs { title: Int, holder: Int, totals: Int }

pub fn Needs.of(org: Org) -> Needs {
  var title = 0, holder = "(vacant)".size
  for at, person in org.start.holders {
    // A title may be followed by an ellipsis, and a name may come after a *.
    title = max(
      title,
      unicode.display_width(unicode.first_graphemes(org.title(at), title_characters)) + 1,
    )
    if person is some(known) {
      holder = max(holder, unicode.display_width(org.name(known)) + 1)
    }
  }

  team = max("Team".size, "{org.start.head_count()}".size)
  budget = max("Team budget".size, org.start.total_budget().text().with_commas().size)
  Needs { title, holder: min(holder, max_holder), totals: team + budget }
}

// The most that these two columns may take. The titles get all that they leave.
pub data Shares { holder: Size, flags: Size }

// The flags give way first, and then the names. `indent` is the widest that the tree's guides get.
pub fn Needs.share(self, width: Size, indent: Size) -> Shares {
  room = width - margins - indent - @title - @totals
  flags = (room - @holder).clamp(min_flags, max_flags)
  Shares { holder: (room - flags).clamp(0, max_holder), flags }
}
