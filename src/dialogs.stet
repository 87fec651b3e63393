// The boxes in which the user types a shape's numbers, a setting of the design or a place to go to.
import extra/term_ui as ui
import ./app { App }
import ./design { Design }
import ./form { Form }
import ./setting { Setting }
import ./status { alert }

pub type Answer = open | accepted | canceled

// Shows the dialog that's open, or returns none if there isn't one.
pub fn show(edit app: App) -> Answer? {
  if edit app.destination is some(typed) { return ask_destination(edit typed, app.notice) }
  if edit app.mode is :filling(form) { return ask_numbers(edit form, app.notice) }
  if edit app.mode is :typing(setting, typed) {
    return ask_setting(setting, edit typed, app.project.design, app.notice)
  }

  none
}

// `fields` returns true at Enter.
fn ask(title: Str, problem: Str, fields: fn() -> Bool) -> Answer {
  var answer = Answer.open
  ui.dialog(title, title, () => {
    if fields() { answer = :accepted }
    if not problem.is_empty() { ui.text(problem, style: alert) }
    if ui.is_pressed(:escape) { answer = :canceled }
  })

  answer
}

fn ask_numbers(edit form: Form, problem: Str) -> Answer {
  title = match form.shape {
    :channel(_) => "Channel"
    :berth(_) => "Berth"
    :quay(_) => "Protected quay"
  }

  ask(title, problem, () => {
    var is_entered = false
    for edit entry in form.entries {
      ui.row(() => {
        ui.label(entry.field.label, width: :fixed(21))
        if ui.text_input(entry.field.name, edit entry.typed, placeholder: entry.usual) {
          is_entered = true
        }
      })
    }

    is_entered
  })
}

fn ask_destination(edit typed: Text, problem: Str) -> Answer {
  ask("Go to", problem, () => ui.text_input("place", edit typed, placeholder: "easting northing"))
}

fn ask_setting(setting: Setting, edit typed: Text, design: Design, problem: Str) -> Answer {
  ask(setting.title, problem, () => {
    ui.text(setting.question)
    ui.text_input(setting.name, edit typed, placeholder: setting.value_in(design))
  })
}
