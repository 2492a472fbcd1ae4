// The weak spots in a chart.
import ./chart { Chart }
import ./lines { Position }
import ./outline { Outline, Standing }

pub data Limits { max_reports: Size, max_chain: Size }

pub type Kind = overloaded | long_chain | vacancy_with_staff

pub data Flag { position: Position, kind: Kind }

pub fn is_flagged(kind: Kind, is_filled: Bool, standing: Standing, limits: Limits) -> Bool {
  match kind {
    :overloaded => is_filled and standing.reports > limits.max_reports
    :long_chain => is_filled and standing.chain > limits.max_chain
    :vacancy_with_staff => not is_filled and standing.people_beneath > 0
  }
}

// Lists the flags a kind at a time, each from the top of the chart down.
pub fn find_all(chart: Chart, outline: Outline, limits: Limits) -> List<Flag> {
  var flags = List<Flag>()
  for kind in Kind.all {
    for position in outline.order {
      is_filled = chart.holders[position] is not none
      if is_flagged(kind, is_filled, outline.standings[position], limits) {
        flags.push(Flag { position, kind })
      }
    }
  }

  flags
}
