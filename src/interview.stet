// Puts a move together, one question at a time.
import ./chart { Chart }
import ./lines { Position }
import ./moves { Move }

pub type Subject = person | position | team

// Until it's answered, a question holds the move as it would be with nobody left behind.
pub type Question =
  | destination(Subject, Position)
  | left_behind(Move)
  | heir(Move)
  | successor(Move)

pub type Next = ask(Question) | make(Move)

// What can happen to those left behind.
pub type Choice = stay | follow | move_up | pick_successor | pick_heir

// The position that's moving, or whose holder is.
pub fn Question.source(self) -> Position {
  match self {
    :destination(_, source) => source
    :left_behind(move) | :heir(move) | :successor(move) => move.source()
  }
}

pub fn begin(chart: Chart, subject: Subject, source: Position) -> Question {
  if subject is :person and chart.holders[source] is none { fail moves.Refusal.vacant }
  :destination(subject, source)
}

// Answers a question by pointing at a position.
pub fn pick(chart: Chart, question: Question, at: Position) -> Next {
  match question {
    :destination(:person, from) => with_destination(chart, :person(from, at, :stay))
    :destination(:position, moved) => with_destination(chart, :position(moved, at, none))
    :destination(:team, head) => :make(:team(head, at))
    :heir(:person(from, to, _)) => :make(:person(from, to, :report_to(at)))
    :heir(:position(moved, boss, _)) => :make(:position(moved, boss, at))
    :successor(:person(from, to, _)) => :make(:person(from, to, :led_by(at)))
    else => panic("this question isn't answered by a position")
  }
}

pub fn can_pick_top(question: Question) -> Bool { question is :destination(:position | :team, _) }

pub fn pick_top(chart: Chart, question: Question) -> Next {
  match question {
    :destination(:position, moved) => with_destination(chart, :position(moved, none, none))
    :destination(:team, head) => :make(:team(head, none))
    else => panic("only a position or a team goes to the top")
  }
}

// A bad destination is refused here, before the user is asked anything more.
fn with_destination(chart: Chart, move: Move) -> Next {
  if moves.refusal(chart, move) is some(reason) { fail reason }
  if chart.lines.bosses.has(move.source()) { :ask(:left_behind(move)) } else { :make(move) }
}

pub fn choices(move: Move) -> List<Choice> {
  match move {
    :person(_, _, _) => [:stay, :follow, :pick_successor, :pick_heir]
    :position(_, _, _) => [:move_up, :pick_heir]
    :team(_, _) => []
  }
}

pub fn choose(move: Move, choice: Choice) -> Next {
  match choice {
    :stay | :move_up => :make(move)
    :follow => {
      :person(from, to, _) = move else panic("only a person can be followed")
      :make(:person(from, to, :report_to(to)))
    }
    :pick_successor => :ask(:successor(move))
    :pick_heir => :ask(:heir(move))
  }
}
