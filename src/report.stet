// Puts an estimate into words.
import unicode
import ./design { Cut, Design }
import ./estimate { Estimate, runs_off }
import ./pit { Distance }
import ./quantities { Quantities }
import ./survey { Survey }
import ./undercut { Intrusion, Undercut }
import ./units { Meters, depth_text, plain, slope_text }

// Stands in for figures that aren't ready.
pub const working = "Working out the figures…"

// `width` is the number of characters that the tables have to fit in, if they have to.
pub fn full(survey: Survey, design: Design, estimate: Estimate, width: Int? = none) -> Text {
  required = lay_out(table_rows(survey, design, estimate, required_columns), width)
  var parts: List<Text> = [required + least_thickness_note(design)]
  if design.has_allowance() {
    overdredge = lay_out(table_rows(survey, design, estimate, overdredge_columns), width)
    parts.push("Overdredge\n{overdredge}")
  }

  parts.push(listing("Protected strips", strip_lines(design, estimate)))
  parts.push(
    listing("Unsurveyed, and not in the volumes", unsurveyed_lines(survey, design, estimate))
  )
  rough = rough_lines(survey, design, estimate)
  if not rough.is_empty() { parts.push(listing("Rough figures", rough)) }
  if doubt(survey) is some(warning) { parts.push("{warning}\n") }
  parts.push("{how_read(survey)}\n")

  // Each part ends its own last line, so this leaves a blank one between them.
  parts.join("\n")
}

fn listing(heading: Str, lines: [Text]) -> Text { "{heading}\n  {lines.join("\n  ")}\n" }

pub fn whole(number: F64) -> Text { number.round().to_fixed(0).with_commas() }

pub fn spread_text(spread: Distance) -> Text { (F64(spread) / 1000.0).to_fixed(1) }

fn square_meters(survey: Survey, cells: Int) -> Text {
  whole(F64(cells) * survey.grid.cell_size.powi(2))
}

table Column   | heading: Str | unit: Str {
  area         | "Area"       | ""
  depth        | "Depth"      | "m"
  slope        | "Slope"      | ""
  floor        | "Floor"      | "m³"
  sides        | "Sides"      | "m³"
  total        | "Total"      | "m³"
  dug          | "Dug"        | "m²"
  spread       | "Spread"     | "m"
  allowance    | "Allowance"  | "m"
  beneath      | "Beneath"    | "m³"
  elsewhere    | "Elsewhere"  | "m³"
  maximum      | "Maximum"    | "m³"
  outer_spread | "Spread"     | "m"
}

const required_columns: List<Column> = [
  :area,
  :depth,
  :slope,
  :floor,
  :sides,
  :total,
  :dug,
  :spread,
]

const overdredge_columns: List<Column> = [
  :area,
  :allowance,
  :beneath,
  :elsewhere,
  :maximum,
  :outer_spread,
]

// `cut` is none in the row for all areas.
fn Column.text(self, survey: Survey, cut: read Cut?, amounts: Quantities) -> Text {
  match self {
    :area => cut?.name else "All areas"
    :depth => depth_text(cut?.depth else return "")
    :slope => slope_text(cut?.slope else return "")
    :floor => whole(amounts.floor)
    :sides => whole(amounts.sides)
    :total => whole(amounts.required())
    :dug => square_meters(survey, amounts.dug_cells)
    :spread => spread_text(amounts.spread)
    :allowance => depth_text(cut?.overdredge else return "")
    :beneath => whole(amounts.beneath)
    :elsewhere => whole(amounts.elsewhere)
    :maximum => whole(amounts.maximum())
    :outer_spread => spread_text(amounts.outer_spread)
  }
}

fn table_rows(
  survey: Survey,
  design: Design,
  estimate: Estimate,
  columns: [Column],
) -> List<List<Text>> {
  var rows: List<List<Text>> = [
    columns.map(column => copy column.heading),
    columns.map(column => copy column.unit),
  ]
  for at, cut in design.cuts {
    amounts = Quantities.of_cut(survey, estimate, at)
    rows.push(columns.map(column => column.text(survey, cut, amounts)))
  }

  totals = Quantities.of_all(survey, estimate)
  rows.push(columns.map(column => column.text(survey, none, totals)))
  rows
}

// Each row is a name and up to seven figures. A name that would push the figures past `width`
// gets a line to itself.
fn lay_out(rows: [List<Text>], width: Int?) -> Text {
  figure_lines = unicode.format_table(rows.map(row => copy row[1..]), [:right; 7]).lines()
  room = width.map(all => all - unicode.display_width(figure_lines[0]) - 2)
  widths = rows.map(row => unicode.display_width(row[0]))
  name_width = widths.filter(needed => needed <= (room else needed)).max() else 0
  var text = ""
  for at, row in rows {
    if widths[at] > name_width {
      text += "{row[0]}\n{" ".repeat(name_width)}"
    } else {
      text += unicode.pad_end(row[0], name_width)
    }

    text += "  {figure_lines[at]}\n"
  }

  text
}

fn least_thickness_note(design: Design) -> Text {
  if design.least_thickness == 0 { return "" }
  "Mud under {plain(design.least_thickness)} m thick isn't required.\n"
}

fn with_overdredge(line: Str) -> Text { "With overdredge, {line}" }

// There's one for each cut and quay. It's only the limit's if the cut itself is clear.
pub fn headlines(design: Design, estimate: Estimate) -> List<Text> {
  named = Set.of(estimate.undercuts.map(found => (found.cut, found.quay)))
  further = estimate.limit_undercuts.filter(found => not named.has((found.cut, found.quay)))
  estimate.undercuts.map(found => headline(design, found))
    + further.map(found => with_overdredge(headline(design, found)))
}

fn headline(design: Design, undercut: Undercut) -> Text {
  verb = if undercut.intrusion.bite is none { "may undercut" } else { "undercuts" }
  "{design.cuts[undercut.cut].name} {verb} {design.quays[undercut.quay].name}"
}

fn describe(design: Design, undercut: Undercut) -> Text {
  "{headline(design, undercut)}: {details(undercut.intrusion)}."
}

fn details(intrusion: Intrusion) -> Text {
  bite = intrusion.bite else return "its slope reaches unsurveyed ground in the strip"
  place = "E {bite.at.x.to_fixed(1)} N {bite.at.y.to_fixed(1)}"
  known = "up to {plain(Meters.units(bite.mud))} m dug in the strip near {place}"
  if intrusion.is_unsurveyed { "{known}, and maybe more where it's unsurveyed" } else { known }
}

fn strip_lines(design: Design, estimate: Estimate) -> List<Text> {
  var lines = estimate.undercuts.map(found => describe(design, found))
    + estimate.limit_undercuts.map(found => with_overdredge(describe(design, found)))
  if lines.is_empty() {
    lines.push(if design.quays.is_empty() { "None is drawn." } else { "No cut enters one." })
  }

  for at, quay in design.quays {
    if estimate.needs_land_height[at] {
      lines.push("{quay.name}: its strip isn't fully surveyed, and no land height is set.")
    }
  }

  lines
}

// The cuts' lines come first, and then what their limits add to them.
fn unsurveyed_lines(survey: Survey, design: Design, estimate: Estimate) -> List<Text> {
  var lines = List<Text>(), further = List<Text>()
  for at, cut in design.cuts {
    is_off = runs_off(survey, estimate.layout.pits[at])
    lines += gap_lines(survey, cut, estimate.tallies[at].unsurveyed_cells, "cell", is_off)

    limit = estimate.layout.limits.get(at) else continue
    is_newly_off = runs_off(survey, limit) and not is_off
    further += gap_lines(
      survey,
      cut,
      estimate.overdredge[at].unsurveyed_cells,
      "more cell",
      is_newly_off,
    )
  }

  lines += further.map(line => with_overdredge(line))
  if lines.is_empty() { lines.push("None.") }
  if design.land_height is not none {
    height = plain(-estimate.layout.top)
    lines.push("Unsurveyed ground is taken to be at most {height} m above datum.")
  }

  lines
}

// Says how many unsurveyed cells a cut or its limit reaches, and whether it leaves the grid.
fn gap_lines(survey: Survey, cut: Cut, cells: Int, noun: Str, is_off: Bool) -> List<Text> {
  var lines = List<Text>()
  if cells > 0 {
    count = cells.with_noun(noun, "{noun}s")
    lines.push("{cut.name}: {count}, {square_meters(survey, cells)} m²")
  }

  if is_off { lines.push("{cut.name}: runs off the edge of the survey") }
  lines
}

fn rough_lines(survey: Survey, design: Design, estimate: Estimate) -> List<Text> {
  var lines = List<Text>()
  for at, cut in design.cuts {
    if estimate.is_rough[at] {
      lines.push("{cut.name}: too narrow for {survey.grid.cell_size} m cells")
    }
  }

  lines
}

// A grid that's read upside down gives huge volumes that look like any others.
pub fn doubt(survey: Survey) -> Text? {
  if not survey.is_mostly_dry { return none }
  match survey.read_as {
    :depths => "Most of this survey is above datum. Check whether it needs --elevations."
    :elevations => "Most of this survey is above datum. Check whether to leave out --elevations."
  }
}

// The grid can't settle which way up it is, or whether a value is a marker, but a reader can.
fn how_read(survey: Survey) -> Text {
  start = "Grid read as {survey.read_as.name}"
  range = survey.depth_range else return "{start}: no soundings."
  "{start}: soundings from {depth_text(range.least)} to {depth_text(range.greatest)} m deep."
}
