// Puts an estimate into words.
import unicode
import ./design { Design }
import ./estimate { Estimate, runs_off }
import ./overdredge { Overdredge }
import ./pit { Distance }
import ./survey { Survey }
import ./undercut { Intrusion, Undercut }
import ./units { Meters, depth_text, plain, slope_text }
import ./volumes { Tally }

// Stands in for figures that aren't ready.
pub const working = "Working out the figures…"

fn whole(number: F64) -> Text { number.round().to_fixed(0).with_commas() }

pub fn square_meters(survey: Survey, cells: Int) -> Text {
  whole(F64(cells) * survey.grid.cell_size.powi(2))
}

// `mud` is millimeters of thickness, summed over cells.
fn whole_cubic_meters(survey: Survey, mud: Int) -> F64 {
  (F64(mud) * survey.grid.cell_size.powi(2) / 1000.0).round()
}

// Returns the volumes from the floors and from the sides. Each cut's are rounded before they're
// added, so that the rows and columns of a table add up.
fn volumes_of(survey: Survey, tallies: [Tally]) -> (F64, F64) {
  var floor = 0.0, sides = 0.0
  for tally in tallies {
    floor += whole_cubic_meters(survey, tally.floor_mud)
    sides += whole_cubic_meters(survey, tally.slope_mud)
  }

  (floor, sides)
}

pub fn volume(survey: Survey, tallies: [Tally]) -> Text {
  (floor, sides) = volumes_of(survey, tallies)
  whole(floor + sides)
}

// Returns the volumes beneath required mud and elsewhere, rounded in the same way.
fn overdredge_volumes_of(survey: Survey, extras: [Overdredge]) -> (F64, F64) {
  var beneath = 0.0, elsewhere = 0.0
  for extra in extras {
    beneath += whole_cubic_meters(survey, extra.beneath)
    elsewhere += whole_cubic_meters(survey, extra.elsewhere)
  }

  (beneath, elsewhere)
}

pub fn overdredge_volume(survey: Survey, extras: [Overdredge]) -> Text {
  (beneath, elsewhere) = overdredge_volumes_of(survey, extras)
  whole(beneath + elsewhere)
}

fn furthest(spreads: [Distance]) -> Text { (F64(spreads.max() else 0) / 1000.0).to_fixed(1) }

pub fn spread(tallies: [Tally]) -> Text { furthest(tallies.map(tally => tally.spread)) }

fn with_overdredge(line: Str) -> Text { "With overdredge, {line}" }

// There's one for each cut and quay. It's only the limit's if the cut itself is clear.
pub fn headlines(design: Design, estimate: Estimate) -> List<Text> {
  named = Set.of(estimate.undercuts.map(found => (found.cut, found.quay)))
  further = estimate.limit_undercuts.filter(found => not named.has((found.cut, found.quay)))
  estimate.undercuts.map(found => headline(design, found))
    + further.map(found => with_overdredge(headline(design, found)))
}

fn headline(design: Design, undercut: Undercut) -> Text {
  verb = if undercut.intrusion.bite is none { "may undercut" } else { "undercuts" }
  "{design.cuts[undercut.cut].name} {verb} {design.quays[undercut.quay].name}"
}

fn describe(design: Design, undercut: Undercut) -> Text {
  "{headline(design, undercut)}: {details(undercut.intrusion)}."
}

fn details(intrusion: Intrusion) -> Text {
  bite = intrusion.bite else return "its slope reaches unsurveyed ground in the strip"
  place = "E {bite.at.x.to_fixed(1)} N {bite.at.y.to_fixed(1)}"
  known = "up to {plain(Meters.units(bite.mud))} m dug in the strip near {place}"
  if intrusion.is_unsurveyed { "{known}, and maybe more where it's unsurveyed" } else { known }
}

fn figures(survey: Survey, tallies: [Tally]) -> List<Text> {
  (floor, sides) = volumes_of(survey, tallies)
  dug = square_meters(survey, tallies.sum(tally => tally.dug_cells))
  [whole(floor), whole(sides), whole(floor + sides), dug, spread(tallies)]
}

// Each row is a name and up to seven figures. A name that would push the figures past `columns`
// gets a line to itself.
fn lay_out(rows: [List<Text>], columns: Int?) -> Text {
  figure_lines = unicode.format_table(rows.map(row => copy row[1..]), [:right; 7]).lines()
  room = columns.map(all => all - unicode.display_width(figure_lines[0]) - 2)
  widths = rows.map(row => unicode.display_width(row[0]))
  name_width = widths.filter(width => width <= (room else width)).max() else 0
  var text = ""
  for at, row in rows {
    if widths[at] > name_width {
      text += "{row[0]}\n{" ".repeat(name_width)}"
    } else {
      text += unicode.pad_end(row[0], name_width)
    }

    text += "  {figure_lines[at]}\n"
  }

  text
}

fn volume_rows(survey: Survey, design: Design, estimate: Estimate) -> List<List<Text>> {
  var rows: List<List<Text>> = [
    ["Area", "Depth", "Slope", "Floor", "Sides", "Total", "Dug", "Spread"],
    ["", "m", "", "m³", "m³", "m³", "m²", "m"],
  ]
  for at, cut in design.cuts {
    given: List<Text> = [cut.name, depth_text(cut.depth), slope_text(cut.slope)]
    rows.push(given + figures(survey, [estimate.tallies[at]]))
  }

  blank: List<Text> = ["All areas", "", ""]
  rows.push(blank + figures(survey, estimate.tallies))
  rows
}

fn overdredge_figures(survey: Survey, tallies: [Tally], extras: [Overdredge]) -> List<Text> {
  (floor, sides) = volumes_of(survey, tallies)
  (beneath, elsewhere) = overdredge_volumes_of(survey, extras)
  spreads = tallies.map(tally => tally.spread) + extras.map(extra => extra.spread)
  [whole(beneath), whole(elsewhere), whole(floor + sides + beneath + elsewhere), furthest(spreads)]
}

fn overdredge_rows(survey: Survey, design: Design, estimate: Estimate) -> List<List<Text>> {
  var rows: List<List<Text>> = [
    ["Area", "Allowance", "Beneath", "Elsewhere", "Maximum", "Spread"],
    ["", "m", "m³", "m³", "m³", "m"],
  ]
  for at, cut in design.cuts {
    given: List<Text> = [cut.name, depth_text(cut.overdredge)]
    rows.push(given + overdredge_figures(survey, [estimate.tallies[at]], [estimate.overdredge[at]]))
  }

  blank: List<Text> = ["All areas", ""]
  rows.push(blank + overdredge_figures(survey, estimate.tallies, estimate.overdredge))
  rows
}

fn unsurveyed_lines(survey: Survey, design: Design, estimate: Estimate) -> List<Text> {
  var lines = List<Text>()
  for at, cut in design.cuts {
    cells = estimate.tallies[at].unsurveyed_cells
    if cells > 0 {
      lines.push(
        "{cut.name}: {cells.with_noun("cell", "cells")}, {square_meters(survey, cells)} m²"
      )
    }

    if runs_off(survey, estimate.layout.pits[at]) {
      lines.push("{cut.name}: runs off the edge of the survey")
    }
  }

  lines
}

// What the limits add to those lines.
fn further_unsurveyed_lines(survey: Survey, design: Design, estimate: Estimate) -> List<Text> {
  var lines = List<Text>()
  for at, limit in estimate.layout.limits {
    (name, cells) = (design.cuts[at].name, estimate.overdredge[at].unsurveyed_cells)
    if cells > 0 {
      count = cells.with_noun("more cell", "more cells")
      lines.push("{name}: {count}, {square_meters(survey, cells)} m²")
    }

    if runs_off(survey, limit) and not runs_off(survey, estimate.layout.pits[at]) {
      lines.push("{name}: runs off the edge of the survey")
    }
  }

  lines.map(line => with_overdredge(line))
}

// A grid that's read upside down gives huge volumes that look like any others.
pub fn doubt(survey: Survey) -> Text? {
  if not survey.is_mostly_dry { return none }
  match survey.read_as {
    :depths => "Most of this survey is above datum. Check whether it needs --elevations."
    :elevations => "Most of this survey is above datum. Check whether to leave out --elevations."
  }
}

// The grid can't settle which way up it is, or whether a value is a marker, but a reader can.
fn how_read(survey: Survey) -> Text {
  start = "Grid read as {survey.read_as.name}"
  (least, greatest) = survey.depth_range else return "{start}: no soundings."
  "{start}: soundings from {depth_text(least)} to {depth_text(greatest)} m deep."
}

fn section(title: Str, lines: [Text], if_empty: Str) -> Text {
  "\n{title}\n  {if lines.is_empty() { if_empty } else { lines.join("\n  ") }}\n"
}

// `columns` is the width that the tables have to fit, if they have to.
pub fn full(survey: Survey, design: Design, estimate: Estimate, columns: Int? = none) -> Text {
  var text = lay_out(volume_rows(survey, design, estimate), columns)
  if design.least_thickness > 0 {
    text += "Mud under {plain(design.least_thickness)} m thick isn't required.\n"
  }

  if design.has_allowance() {
    text += "\nOverdredge\n{lay_out(overdredge_rows(survey, design, estimate), columns)}"
  }

  text += section(
    "Protected strips",
    estimate.undercuts.map(undercut => describe(design, undercut))
      + estimate.limit_undercuts.map(undercut => with_overdredge(describe(design, undercut))),
    if design.quays.is_empty() { "None is drawn." } else { "No cut enters one." },
  )
  for at, quay in design.quays {
    if estimate.needs_land_height[at] {
      text += "  {quay.name}: its strip isn't fully surveyed, and no land height is set.\n"
    }
  }

  text += section(
    "Unsurveyed, and not in the volumes",
    unsurveyed_lines(survey, design, estimate) + further_unsurveyed_lines(survey, design, estimate),
    "None.",
  )
  if design.land_height is not none {
    text += "  Unsurveyed ground is taken to be at most {plain(-estimate.layout.top)} m above datum.\n"
  }

  if estimate.is_rough.has(true) { text += "\nRough figures\n" }
  for at, cut in design.cuts {
    if estimate.is_rough[at] {
      text += "  {cut.name}: too narrow for {survey.grid.cell_size} m cells\n"
    }
  }

  if doubt(survey) is some(warning) { text += "\n{warning}\n" }
  text + "\n{how_read(survey)}\n"
}
