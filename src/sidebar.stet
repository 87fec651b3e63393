// The list of cuts and quays beside the map, with the running total and the warnings.
import extra/term_ui as ui
import extra/tui { Style }
import ./estimate { Estimate, runs_off }
import ./project { Project }
import ./quantities { Quantities }
import ./report
import ./units { depth_text, plain, slope_text }

pub const width = 32

// What the padding and the scroll bar leave.
const item_width = width - 3

// The warnings' headlines give way to the selected cut's rows, two separators and their count.
fn kept_rows(project: Project) -> Size {
  if project.design.has_allowance() { 6 } else { 5 }
}

const max_warning_rows = 5

const danger = Style { color: :red, bold: true }
const unknown = Style { color: :magenta }

// Stands in for a figure that's being worked out.
const pending = "…"

// Returns the position that's selected, which Page Up and Page Down can change.
pub fn show(project: Project, selected: Size, rows: Size) -> Size {
  var chosen = selected
  ui.column(width: :fixed(width), padding: (1, 0), () => {
    summary = summary_rows(project)
    for (left, right, style) in summary { pair(left, right, style) }
    var room = rows - summary.size - kept_rows(project)

    // The least thickness takes the separator's row, to leave one for the headlines.
    if project.design.least_thickness > 0 and room < 1 { room += 1 } else { ui.separator() }
    count = project.design.item_count()
    if count == 0 {
      ui.text("Nothing is drawn yet. Press c for a channel, b for a berth or p to protect a quay.")
    }

    chosen = ui.list("items", count, selected, takes_focus: false, at => show_item(project, at))
    show_warnings(project, room: max(room, 0))
  })

  chosen
}

fn figure(project: Project, text: fn(Estimate) -> Text) -> Text {
  text(project.estimate() else return pending)
}

fn pair(left: Str, right: Str, style: Style) {
  ui.row(gap: 1, () => {
    ui.label(left, style: style, width: :fill)
    ui.label(right, style: style, width: :fit)
  })
}

fn summary_rows(project: Project) -> List<(Text, Text, Style)> {
  survey = project.survey.value
  mud = figure(
    project,
    estimate => "{report.whole(Quantities.of_all(survey, estimate).required())} m³",
  )
  var rows: List<(Text, Text, Style)> = [("Mud to dig", mud, Style { bold: true })]
  if project.design.has_allowance() {
    extra = figure(
      project,
      estimate => "{report.whole(Quantities.of_all(survey, estimate).overdredge())} m³",
    )
    rows.push(("Overdredge", extra, Style {}))
  }

  least = project.design.least_thickness
  if least > 0 { rows.push(("Least thickness", "{plain(least)} m", Style {})) }
  estimate = project.estimate() else {
    rows.push(("Unsurveyed", pending, Style {}))
    return rows
  }

  cells = estimate.tallies.sum(tally => tally.unsurveyed_cells)
    + estimate.overdredge.sum(extra => extra.unsurveyed_cells)
  rows.push(
    ("Unsurveyed", cells.with_noun("cell", "cells"), if cells > 0 { unknown } else { Style {} })
  )
  strays = estimate.layout.outermost().count(pit => runs_off(survey, pit))
  if strays > 0 {
    rows.push(("Off the survey's edge", strays.with_noun("cut", "cuts"), unknown))
  }

  if estimate.needs_land_height.has(true) { rows.push(("No land height", "press t", unknown)) }
  rough = estimate.is_rough.count(is_rough => is_rough)
  if rough > 0 {
    rows.push(("Rough figures", rough.with_noun("cut", "cuts"), unknown))
  }

  rows
}

fn show_item(project: Project, at: Size) {
  match project.design.item(at) else panic("the list has a row for each item") {
    :cut(cut) => {
      is_named = project.estimate() is some(estimate)
        and (estimate.undercuts + estimate.limit_undercuts).any(undercut => undercut.cut == at)
      volume = figure(
        project,
        estimate => report.whole(Quantities.of_cut(project.survey.value, estimate, at).required()),
      )
      pair("{at + 1} {cut.name}", volume, if is_named { danger } else { Style {} })
      numbers = "  {depth_text(cut.depth)} m {slope_text(cut.slope)}"
      spread = figure(project, estimate => "{report.spread_text(estimate.tallies[at].spread)} m")
      word = if "{numbers} spread {spread}".size <= item_width { "spread" } else { "out" }
      pair(numbers, "{word} {spread}", Style {})
      if project.design.has_allowance() { ui.label("  allowance {depth_text(cut.overdredge)} m") }
    }
    :quay(quay) => pair("= {quay.name}", "strip {plain(quay.strip_width)} m", Style {})
  }
}

fn show_warnings(project: Project, room: Size) {
  // A blank here would pass for having no warnings.
  estimate = project.estimate() else {
    ui.separator()
    return ui.label(report.working, style: unknown)
  }

  headlines = report.headlines(project.design, estimate)
  if headlines.is_empty() { return }
  ui.separator()
  ui.label("{headlines.size.with_noun("warning", "warnings")} (r for details)", style: danger)
  ui.column(height: :at_most(min(room, max_warning_rows)), () => {
    for headline in headlines { ui.text(headline) }
  })
}
