// Shares the width of page 1 among its columns, so that a deep chart's titles can still be read.
import unicode
import extra/term_ui as ui
import ./org { Org }
import ./outline { Outline }
import ./wording

// How much of each title has to show, in characters.
const title_characters = 12

// What each level of the tree's guides takes, as in "│ ".
const guide_width = 2

const max_holder = 20
const max_flags = 24

// Room for "!" and an ellipsis.
const min_flags = 2

// The gaps between the five columns, and the scroll bar.
const margins = 5

const team_heading = "Team"
const budget_heading = "Team budget"

// The most that each column could need, in any draft. It's stored, since it takes a look at every
// row.
pub data Needs { title: Int, holder: Int, totals: Int }

pub fn Needs.of(org: Org) -> Needs {
  var title = 0, holder = wording.holder(org, none).size
  for at, person in org.start.holders {
    // A title may be followed by an ellipsis, and a name may come after a *.
    title = max(
      title,
      unicode.display_width(unicode.first_graphemes(org.title(at), title_characters)) + 1,
    )
    if person is some(known) {
      holder = max(holder, unicode.display_width(org.name(known)) + 1)
    }
  }

  team = max(team_heading.size, "{org.start.head_count()}".size)
  budget = max(budget_heading.size, org.start.total_budget().text().with_commas().size)
  Needs { title, holder: min(holder, max_holder), totals: team + budget }
}

// Only the nearest `max_levels` levels of a row's guides are drawn.
pub data Layout { columns: List<ui.TableColumn>, max_levels: Size }

// The flags give way first, and then the names. The titles get all that those two leave.
pub fn Needs.layout(self, width: Size, outline: Outline) -> Layout {
  var depth = 0
  for standing in outline.standings { depth = max(depth, standing.depth) }

  // The guides get at most a sixth of the width, and then an ellipsis for the levels beyond.
  max_levels = width / 6 / guide_width
  indent = min(guide_width * depth, guide_width * max_levels + 1)

  room = width - margins - indent - @title - @totals
  flags = (room - @holder).clamp(min_flags, max_flags)
  holder = (room - flags).clamp(0, max_holder)
  Layout {
    columns: [
      ui.TableColumn { title: "Position" },
      ui.TableColumn { title: "Holder", width: :at_most(holder) },
      ui.TableColumn { title: "Flags", width: :at_most(flags) },
      ui.TableColumn { title: team_heading, width: :fit, align: :right },
      ui.TableColumn { title: budget_heading, width: :fit, align: :right },
    ],
    max_levels,
  }
}
