// The list of cuts and quays beside the map, with the running total and the warnings.
//
// From the top, it has the summary, a line, the list, another line, the count of warnings and their
// headlines. `share_rows` decides what gives way when they don't all fit.
import extra/term_ui as ui
import extra/tui { Style }
import ./design { Cut, Design }
import ./estimate { Estimate, runs_off }
import ./project { Project }
import ./quantities { Quantities }
import ./report { spread_text, whole }
import ./survey { Survey }
import ./units { depth_text, plain, slope_text }

pub const width = 32

// What the padding and the scroll bar leave.
const item_width = width - 3

const danger = Style { color: :red, bold: true }
const unknown = Style { color: :magenta }

// Stands in for a figure that's being worked out.
const pending = "…"

// Returns the position that's selected, which Page Up and Page Down can change.
pub fn show(project: Project, selected: Size, rows: Size) -> Size {
  var chosen = selected
  ui.column(width: :fixed(width), padding: (1, 0), () => {
    summary = summary_rows(project)
    shares = share_rows(project.design, rows, summary.size)
    for row in summary { row.show() }
    if shares.has_line_above_list { ui.separator() }
    count = project.design.item_count()
    if count == 0 {
      ui.text("Nothing is drawn yet. Press c for a channel, b for a berth or p to protect a quay.")
    }

    chosen = ui.list("items", count, selected, takes_focus: false, at => show_item(project, at))
    show_warnings(project, shares.headline_rows)
  })

  chosen
}

// The sidebar's height at 80 by 24, with a section below it.
const rows_at_80_by_24 = 13

// The line below the list, and the count of warnings.
const rows_above_headlines = 2

const max_headline_rows = 5

// A cut has a row for its name and one for its numbers, and may have one for its allowance.
fn rows_per_cut(design: Design) -> Size {
  2 + if design.has_allowance() { 1 } else { 0 }
}

// Mud to dig, Overdredge, Unsurveyed and three notices, and the least thickness if there is one.
spec fn longest_summary(design: Design) -> Size {
  if design.least_thickness > 0 { 7 } else { 6 }
}

// The parts that can give way. The list gets all the rows that are left.
data Shares { has_line_above_list: Bool, headline_rows: Size }

// The summary, one cut and the count of warnings come first, and the rest share what's spare.
fn share_rows(design: Design, rows: Size, summary_size: Size) -> Shares {
  // Rule 10 of NOTES.md: however long the summary is, there's room for a whole cut and a headline.
  spec line = if result.has_line_above_list { 1 } else { 0 }
  claim if rows >= rows_at_80_by_24 and summary_size <= longest_summary(design) {
    result.headline_rows >= 1
      and summary_size + line + rows_per_cut(design) + rows_above_headlines + result.headline_rows
        <= rows
  }

  spare = rows - summary_size - rows_per_cut(design) - rows_above_headlines

  // Only a summary with the least thickness can be so long that the line has to go at 80 by 24.
  has_line_above_list = spare > 1 or design.least_thickness == 0
  for_headlines = if has_line_above_list { spare - 1 } else { spare }
  Shares { has_line_above_list, headline_rows: for_headlines.clamp(0, max_headline_rows) }
}

data Row { left: Text, right: Text, style: Style = Style {} }

fn Row.show(self) {
  ui.row(gap: 1, () => {
    ui.label(@left, style: @style, width: :fill)
    ui.label(@right, style: @style, width: :fit)
  })
}

fn summary_rows(project: Project) -> List<Row> {
  claim result.size <= longest_summary(project.design)

  (survey, design) = (project.survey.value, project.design)
  totals = project.estimate().map(estimate => Quantities.of_all(survey, estimate))
  mud = totals.map(all => "{whole(all.required())} m³") else pending
  overdredge = totals.map(all => "{whole(all.overdredge())} m³") else pending
  unsurveyed = totals?.unsurveyed_cells.with_noun("cell", "cells") else pending
  has_gaps = totals is some(all) and all.unsurveyed_cells > 0

  var rows: List<Row> = [Row { left: "Mud to dig", right: mud, style: Style { bold: true } }]
  if design.has_allowance() { rows.push(Row { left: "Overdredge", right: overdredge }) }
  if design.least_thickness > 0 {
    rows.push(Row { left: "Least thickness", right: "{plain(design.least_thickness)} m" })
  }

  rows.push(Row {
    left: "Unsurveyed",
    right: unsurveyed,
    style: if has_gaps { unknown } else { Style {} },
  })

  if project.estimate() is some(estimate) { rows.append(notices(survey, estimate)) }
  rows
}

fn notices(survey: Survey, estimate: Estimate) -> List<Row> {
  var rows = List<Row>()
  strays = estimate.layout.outermost().count(pit => runs_off(survey, pit))
  if strays > 0 {
    rows.push(notice("Off the survey's edge", strays.with_noun("cut", "cuts")))
  }

  if estimate.needs_land_height.has(true) { rows.push(notice("No land height", "press t")) }
  rough = estimate.is_rough.count(is_rough => is_rough)
  if rough > 0 {
    rows.push(notice("Rough figures", rough.with_noun("cut", "cuts")))
  }

  rows
}

fn notice(left: Str, right: Str) -> Row { Row { left, right, style: unknown } }

fn show_item(project: Project, at: Size) {
  match project.design.item(at) else panic("the list has a row for each item") {
    :cut(cut) => show_cut(project, cut, at)
    :quay(quay) => Row { left: "= {quay.name}", right: "strip {plain(quay.strip_width)} m" }.show()
  }
}

// `rows_per_cut` counts the rows that this shows.
fn show_cut(project: Project, cut: Cut, at: Size) {
  amounts =
    project.estimate().map(estimate => Quantities.of_cut(project.survey.value, estimate, at))
  volume = amounts.map(own => whole(own.required())) else pending
  spread = amounts.map(own => "{spread_text(own.spread)} m") else pending
  is_named = project.estimate() is some(estimate)
    and (estimate.undercuts + estimate.limit_undercuts).any(undercut => undercut.cut == at)
  Row {
    left: "{at + 1} {cut.name}",
    right: volume,
    style: if is_named { danger } else { Style {} },
  }.show()

  numbers = "  {depth_text(cut.depth)} m {slope_text(cut.slope)}"
  word = if "{numbers} spread {spread}".size <= item_width { "spread" } else { "out" }
  Row { left: numbers, right: "{word} {spread}" }.show()
  if project.design.has_allowance() { ui.label("  allowance {depth_text(cut.overdredge)} m") }
}

fn show_warnings(project: Project, headline_rows: Size) {
  // A blank here would pass for having no warnings.
  estimate = project.estimate() else {
    ui.separator()
    return ui.label(report.working, style: unknown)
  }

  headlines = report.headlines(project.design, estimate)
  if headlines.is_empty() { return }
  ui.separator()
  ui.label("{headlines.size.with_noun("warning", "warnings")} (r for details)", style: danger)
  ui.column(height: :at_most(headline_rows), () => {
    for headline in headlines { ui.text(headline) }
  })
}
