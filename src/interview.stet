// Puts a move together, one question at a time.
import ./chart { Chart }
import ./lines { Position }
import ./moves { Move }

pub type Subject = person | position | team

// Until it's answered, a question holds the move as it would be with nobody left behind.
pub type Question =
  | destination(Subject, Position)
  | left_behind(Move)
  | heir(Move)
  | successor(Move)

pub type Next = ask(Question) | make(Move)

// What can happen to those left behind.
pub type Choice = stay | follow | move_up | pick_successor | pick_heir

// The position that's moving, or whose holder is.
pub fn Question.source(self) -> Position {
  match self {
    :destination(_, source) => source
    :left_behind(move) | :heir(move) | :successor(move) => move.source()
  }
}

// What the user has said so far: what's moving, and where to. A `destination` of none is the top.
spec data Request { subject: Subject, source: Position, destination: Position? }

spec fn request_of(move: Move) -> Request {
  match move {
    :person(source, to, _) => Request { subject: :person, source, destination: to }
    :position(source, boss, _) => Request { subject: :position, source, destination: boss }
    :team(source, boss) => Request { subject: :team, source, destination: boss }
  }
}

// The position that takes over the reports, if any.
spec fn heir_of(move: Move) -> Position? {
  match move {
    :person(_, _, :report_to(heir)) => heir
    :position(_, _, heir) => heir
    else => none
  }
}

// The position whose holder steps in, if any.
spec fn successor_of(move: Move) -> Position? {
  if move is :person(_, _, :led_by(successor)) { successor } else { none }
}

// Whether this is the move that was requested, with the same choice for those left behind.
spec fn is_move(move: Move, request: Request, heir: Position?, successor: Position?) -> Bool {
  request_of(move) == request and heir_of(move) == heir and successor_of(move) == successor
}

// Once it has a destination, a move is made at once only if it leaves nobody behind.
spec fn is_next(next: Next, chart: Chart, request: Request) -> Bool {
  leaves_reports = request.subject is not :team and chart.lines.bosses.has(request.source)
  match next {
    :make(move) => is_move(move, request, none, none) and not leaves_reports
    :ask(:left_behind(move)) => is_move(move, request, none, none) and leaves_reports
    :ask(_) => false
  }
}

pub fn begin(chart: Chart, subject: Subject, source: Position) -> Question {
  claim fails == (subject is :person and chart.holders[source] is none)
  claim if succeeds { result == :destination(subject, source) }

  if subject is :person and chart.holders[source] is none { fail moves.Refusal.vacant }
  :destination(subject, source)
}

// Answers a question by pointing at a position.
pub fn pick(chart: Chart, question: Question, at: Position) -> Next {
  // Only a vacancy's holder, or a move to where it starts from, is refused this early.
  claim fails
    == (question is :destination(subject, source)
      and subject is not :team
      and (at == source or (subject is :person and chart.holders[source] is none)))

  // The position that's picked answers this question, and no earlier answer is changed.
  claim if succeeds {
    match question {
      :destination(subject, source) =>
        is_next(result, chart, Request { subject, source, destination: at })
      :heir(asked) => result is :make(move) and is_move(move, request_of(asked), at, none)
      :successor(asked) => result is :make(move) and is_move(move, request_of(asked), none, at)
      :left_behind(_) => false
    }
  }

  match question {
    :destination(:person, from) => with_destination(chart, :person(from, at, :stay))
    :destination(:position, moved) => with_destination(chart, :position(moved, at, none))
    :destination(:team, head) => :make(:team(head, at))
    :heir(:person(from, to, _)) => :make(:person(from, to, :report_to(at)))
    :heir(:position(moved, boss, _)) => :make(:position(moved, boss, at))
    :successor(:person(from, to, _)) => :make(:person(from, to, :led_by(at)))
    else => panic("this question isn't answered by a position")
  }
}

pub fn can_pick_top(question: Question) -> Bool { question is :destination(:position | :team, _) }

pub fn pick_top(chart: Chart, question: Question) -> Next {
  claim succeeds
    and question is :destination(subject, source)
    and is_next(result, chart, Request { subject, source, destination: none })

  match question {
    :destination(:position, moved) => with_destination(chart, :position(moved, none, none))
    :destination(:team, head) => :make(:team(head, none))
    else => panic("only a position or a team goes to the top")
  }
}

// A bad destination is refused here, before the user is asked anything more.
fn with_destination(chart: Chart, move: Move) -> Next {
  if moves.refusal(chart, move) is some(reason) { fail reason }
  if chart.lines.bosses.has(move.source()) { :ask(:left_behind(move)) } else { :make(move) }
}

pub fn choices(move: Move) -> List<Choice> {
  match move {
    :person(_, _, _) => [:stay, :follow, :pick_successor, :pick_heir]
    :position(_, _, _) => [:move_up, :pick_heir]
    :team(_, _) => []
  }
}

pub fn choose(move: Move, choice: Choice) -> Next {
  claim match choice {
    :stay | :move_up => result == :make(move)
    :follow =>
      result is :make(made) and is_move(made, request_of(move), request_of(move).destination, none)
    :pick_successor => result == :ask(:successor(move))
    :pick_heir => result == :ask(:heir(move))
  }

  match choice {
    :stay | :move_up => :make(move)
    :follow => {
      :person(from, to, _) = move else panic("only a person can be followed")
      :make(:person(from, to, :report_to(to)))
    }
    :pick_successor => :ask(:successor(move))
    :pick_heir => :ask(:heir(move))
  }
}
