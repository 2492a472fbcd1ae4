// The keys and questions by which a move is made.
import extra/term_ui as ui
import ./app { App }
import ./interview { Choice, Question }
import ./moves { Move }
import ./styles
import ./wording

pub fn handle_keys(edit app: App) {
  question = app.question else {
    if ui.is_pressed(:char('p'), help: "move person") { app.begin_move(:person) }
    if ui.is_pressed(:char('o'), help: "position") { app.begin_move(:position) }
    if ui.is_pressed(:char('t'), help: "team") { app.begin_move(:team) }
    return
  }

  if question is :left_behind(move) { return left_behind_dialog(edit app, move) }
  if ui.is_pressed(:enter, help: "choose") { app.pick() }
  if interview.can_pick_top(question) and ui.is_pressed(:char('^'), help: "top of the chart") {
    app.pick_top()
  }

  if ui.is_pressed(:escape, help: "cancel") { app.cancel_move() }
}

pub fn prompt(app: App, question: Question) -> Text {
  title = app.org.distinct_title(question.source())
  holder = wording.holder(app.org, app.draft().chart.holders[question.source()])
  match question {
    :destination(:person, _) => "Move {holder} to which position? If it's filled, they swap."
    :destination(:position, _) => "Put the position {title} under which position?"
    :destination(:team, _) => "Put {title} and its whole team under which position?"
    :left_behind(_) => "What happens to those who report to {title}?"
    :heir(_) => "Which position takes over the reports of {title}?"
    :successor(_) => "Who steps in as {title}?"
  }
}

fn left_behind_dialog(edit app: App, move: Move) {
  ui.dialog("left behind", "Those left behind", width: :fixed(70), gap: 1, () => {
    ui.text(prompt(app, :left_behind(move)), style: styles.strong)
    ui.column(
      () => for index, choice in interview.choices(move) {
        key = "1234".char_list()[index]
        ui.row(gap: 2, () => {
          ui.label("{key}")
          ui.text(choice_text(app, move, choice), width: :fill)
        })

        if ui.is_pressed(:char(key)) { app.choose(move, choice) }
      }
    )

    if ui.is_pressed(:escape, help: "cancel") { app.cancel_move() }
    ui.key_help()
  })
}

fn choice_text(app: App, move: Move, choice: Choice) -> Text {
  chart = app.draft().chart
  source = move.source()
  match choice {
    :stay => {
      :person(_, to, _) = move else panic("reports only stay when a person moves")
      if chart.holders[to] is some(arriving) {
        "They stay, and report to {app.org.name(arriving)}"
      } else {
        "They stay, and the position is left vacant"
      }
    }
    :follow => {
      :make(followed) = interview.choose(move, choice) else panic("nothing more is asked")
      rise = wording.rise(app.org, moves.rise(chart, followed))
      "They follow {wording.holder(app.org, chart.holders[source])}{rise}"
    }
    :move_up => "They move up to {wording.place(app.org, chart.boss(source))}"
    :pick_successor => "They stay, and someone steps in to lead them…"
    :pick_heir => "They report to another position…"
  }
}
