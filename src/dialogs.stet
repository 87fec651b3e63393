// The boxes in which the user types a shape's numbers, a setting of the design or a place to go to.
import extra/term_ui as ui
import ./form { Form }
import ./status { alert }
import ./units { Height, LeastThickness, plain }

pub type Answer = open | accepted | canceled

// `fields` returns true at Enter.
fn ask(title: Str, problem: Str, fields: fn() -> Bool) -> Answer {
  var answer = Answer.open
  ui.dialog(title, title, () => {
    if fields() { answer = :accepted }
    if not problem.is_empty() { ui.text(problem, style: alert) }
    if ui.is_pressed(:escape) { answer = :canceled }
  })

  answer
}

pub fn ask_numbers(edit form: Form, problem: Str) -> Answer {
  title = match form.shape {
    :channel(_) => "Channel"
    :berth(_) => "Berth"
    :quay(_) => "Protected quay"
  }

  ask(title, problem, () => {
    var is_entered = false
    for edit entry in form.entries {
      ui.row(() => {
        ui.label(entry.field.label, width: :fixed(21))
        if ui.text_input(entry.field.name, edit entry.typed, placeholder: entry.usual) {
          is_entered = true
        }
      })
    }

    is_entered
  })
}

pub fn ask_destination(edit typed: Text, problem: Str) -> Answer {
  ask("Go to", problem, () => ui.text_input("place", edit typed, placeholder: "easting northing"))
}

pub fn ask_land_height(edit typed: Text, current: Height?, problem: Str) -> Answer {
  ask("Land height", problem, () => {
    ui.text("How high may unsurveyed ground be? Type meters above datum, or none.")
    ui.text_input(
      "height",
      edit typed,
      placeholder: current.map(height => plain(height)) else "none",
    )
  })
}

pub fn ask_least_thickness(edit typed: Text, current: LeastThickness, problem: Str) -> Answer {
  ask("Least thickness", problem, () => {
    ui.text("How thick must mud be to be worth digging? Type meters, from 0 to 1.")
    ui.text_input("thickness", edit typed, placeholder: plain(current))
  })
}
