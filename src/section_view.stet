// Draws a cross section, with depths down its left side and distances along its foot.
import extra/term_ui as ui
import extra/tui { Frame, Style }
import ./geometry { Point }
import ./picture { Ink, Look, Pixel }
import ./project { Project }
import ./report
import ./section { Measures }
import ./spot { Spot }

const axis_width = 7

// With overdredge, the figures may need a second line.
fn title_lines(project: Project, line: [Point], columns: Size) -> List<Text> {
  // Measuring a long section is slow, so it isn't done between changes that come quickly.
  if project.estimate() is none { return ["Section A-B: {report.working}"] }
  Measures { required_area, overdredge_area, unsurveyed_length } = section.measure(project, line)
  length = section.length(line)
  start = "Section A-B: {length.to_fixed(1)} m long, {required_area.to_fixed(1)} m² to dig"
  end = if unsurveyed_length > 0.0 {
    ", {unsurveyed_length.to_fixed(1)} m unsurveyed in a cut"
  } else {
    ""
  }

  if not project.design.has_allowance() { return [start + end] }
  rest = "{overdredge_area.to_fixed(1)} m² of overdredge{end}"
  whole = "{start}, {rest}"
  if whole.char_count() <= columns { [whole] } else { ["{start},", rest] }
}

pub fn show(project: Project, line: [Point], columns: Size, rows: Size, look: Look) {
  title = title_lines(project, line, columns)
  ui.column(height: :fixed(rows), () => {
    for text in title { ui.label(text, style: Style { color: :cyan, bold: true }) }
    ui.canvas((edit frame) => draw(edit frame, project, line, look))
  })
}

fn draw(edit frame: Frame, project: Project, line: [Point], look: Look) {
  if frame.columns <= axis_width or frame.rows < 2 { return }
  var plot = Frame.new((frame.columns - axis_width, frame.rows - 1))
  stations = section.stations_to_show(project, line, plot.columns)
  (top, bottom) = depth_range(stations)

  // One pixel is left for the ground below the deepest point, and two more for thin overdredge.
  spare = if stations.any(station => station.overdredge > 0) { 3 } else { 1 }
  pixel_height = (bottom - top) / F64(max(2 * plot.rows - spare, 1))
  picture.paint(edit plot, look, (column, row) => {
    Pixel { ink: ink_at(stations[column], top, row, pixel_height, look) }
  })

  frame.put_frame(axis_width, 0, plot)

  // Each label is the depth at the middle of its row.
  for row in 0..plot.rows {
    depth = top + F64(2 * row + 1) * pixel_height
    frame.put(0, row, depth.to_fixed(1).pad_start(axis_width - 1), Style { dim: true })
  }

  draw_distances(edit frame, section.length(line))
}

// The range takes in chart datum, the bed, the floors and the sides that are in unsurveyed ground,
// with their limits, and is at least a meter.
fn depth_range(stations: [Spot]) -> (F64, F64) {
  var top = 0.0, bottom = 1.0
  for station in stations {
    if station.lowest() is some(level) { bottom = max(bottom, F64(level.depth)) }
    depth = F64((station.bed else station.level()?.depth else station.limit?.depth) else continue)
    (top, bottom) = (min(top, depth), max(bottom, depth))
  }

  (top, bottom)
}

// Returns whether a pixel that's below any required mud shows overdredge. However thin that is, it
// gets a pixel. A glyph hides one of its two pixels, so under required mud it then needs two.
fn shows_overdredge(station: Spot, bed: F64, middle: F64, height: F64, look: Look) -> Bool {
  limit = station.limit else return false
  if station.overdredge == 0 { return false }
  if middle < F64(limit.depth) { return true }
  if station.mud == 0 { return middle < bed + height }
  end_of_required = bed + max(F64(station.mud) / 1000.0, height)
  middle < end_of_required + if look is :glyphs { 2.0 * height } else { height }
}

// `top` is the depth of the first row's top edge. However thin it is, mud shows in the bed's top
// pixel, and a cut in unsurveyed ground shows in the first row.
fn ink_at(station: Spot, top: F64, row: Int, height: F64, look: Look) -> Ink {
  middle = top + F64(row) * height + height / 2.0
  design = station.level().map(level => F64(level.depth))
  is_above_design = design is some(depth) and middle < depth
  may_be_dug = station.lowest() is some(level) and (row == 0 or middle < F64(level.depth))
  bed = F64(station.bed else return if may_be_dug { :unknown_dig } else { :unsurveyed })

  is_floor = station.is_floor()
  if middle >= bed {
    is_required = station.mud > 0 and (is_above_design or middle < bed + height)
    if not (is_required or shows_overdredge(station, bed, middle, height, look)) { return :ground }
    if station.is_protected { return :undercut }
    return if not is_required { :overdredge } else if is_floor { :floor } else { :side }
  }

  // Where a floor's mud is too thin to dig, the mark lies on the bed.
  if is_floor
      and design is some(depth)
      and middle < min(depth, bed) <= middle + height
      and station.mud == 0 {
    return :deep_enough
  }

  if station.is_protected { :strip } else if middle < 0.0 { :blank } else { :water }
}

fn draw_distances(edit frame: Frame, length: F64) {
  (row, width) = (frame.rows - 1, frame.columns - axis_width)
  frame.put(axis_width, row, "A", Style { color: :cyan })
  frame.put(frame.columns - 1, row, "B", Style { color: :cyan })
  if length == 0.0 { return }

  // The marks are a round distance apart, with room for their labels.
  least = length * 10.0 / F64(width)
  power = 10.0.pow(least.log10().floor())
  spacing = power * ([1.0, 2.0, 5.0].first_where(step => step * power >= least) else 10.0)
  for count in 1..width {
    distance = spacing * F64(count)
    (column, label) =
      ((distance / length * F64(width)).to_int_clamped(), "╵{distance.round_to(4)} m")
    if column + label.char_count() >= width { return }
    frame.put(axis_width + column, row, label, Style { dim: true })
  }
}
