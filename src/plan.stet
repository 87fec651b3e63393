// The map of the harbor from above.
import extra/tui { Frame, Style }
import ./design
import ./geometry { Point, Region }
import ./picture { Ink, Look, Pixel }
import ./project { Project }
import ./spot { Spot }
import ./viewport { Window }

// A line that's drawn over the map.
pub data Stroke { points: List<Point>, ink: Ink }

// Mud of this many millimeters, or more, gets the darkest shade.
const thick_mud = 8000.0

fn ground_pixel(project: Project, point: Point) -> Pixel {
  (survey, spot) = (project.survey.value, Spot.at(project, point))
  bed = spot.bed else {
    if spot.is_unsurveyed_in_cut() { return Pixel { ink: :unknown_dig } }
    if spot.is_protected { return Pixel { ink: :strip } }
    return Pixel { ink: if survey.grid.has(point) { :unsurveyed } else { :blank } }
  }

  if spot.is_protected {
    return Pixel { ink: if spot.mud > 0 or spot.overdredge > 0 { :undercut } else { :strip } }
  }

  if spot.mud > 0 {
    return Pixel {
      ink: if spot.is_floor() { :floor } else { :side },
      shade: min(F64(spot.mud) / thick_mud, 1.0),
    }
  }

  if spot.overdredge > 0 { return Pixel { ink: :overdredge } }
  if spot.is_floor() { return Pixel { ink: :deep_enough } }
  if bed <= 0 { return Pixel { ink: :land } }
  range = survey.depth_range else panic("this cell has a sounding")
  Pixel { ink: :water, shade: F64(bed) / F64(range.greatest) }
}

pub fn draw(edit frame: Frame, project: Project, window: Window, strokes: [Stroke], look: Look) {
  // The later strokes are on top.
  all = project.design.quays.map(quay => Stroke { points: design.points(quay.face), ink: :quay })
    + strokes
  lines =
    all.map(stroke => (Region.near_line(stroke.points, F64(window.scale) * 0.501), stroke.ink))
  picture.paint(edit frame, look, (column, row) => {
    point = window.point(column, row)
    ground = ground_pixel(project, point)
    line = lines.last_where(((region, _)) => region.distance_within(point, 0.0) is not none)
    if line is some((_, ink)) and Int(ink) > Int(ground.ink) { Pixel { ink } } else { ground }
  })

  for index, cut in project.design.cuts {
    mark(edit frame, window, label_spot(cut.floor), "{index + 1}", Style {
      color: :white,
      background: :black,
    })
  }

  // An undercut may be smaller than a pixel.
  estimate = project.estimate() else return
  for undercut in estimate.undercuts + estimate.limit_undercuts {
    bite = undercut.intrusion.bite else continue
    mark(edit frame, window, bite.at, "!", Style { color: :white, background: :red, bold: true })
  }
}

fn label_spot(floor: design.Floor) -> Point {
  match floor {
    :channel(channel) => channel.center_line[0].point().toward(channel.center_line[1].point(), 0.5)
    :berth(_) => floor.region().bounds.center()
  }
}

fn mark(edit frame: Frame, window: Window, point: Point, text: Str, style: Style) {
  (column, row) = window.pixel(point)
  frame.put(column, row.floor_div(2), text, style)
}

// Labels the ends of a cross section's line.
pub fn mark_ends(edit frame: Frame, window: Window, line: [Point]) {
  style = Style { color: :black, background: :cyan }
  mark(edit frame, window, line[0], "A", style)
  mark(edit frame, window, line[line.size - 1], "B", style)
}

// The cursor is a pixel tall, so its glyph says which half of the character it's in.
pub fn mark_cursor(edit frame: Frame, window: Window, cursor: Point) {
  glyph = if window.pixel(cursor).1 % 2 == 0 { "┴" } else { "┬" }
  mark(edit frame, window, cursor, glyph, Style { color: :green, bold: true, reverse: true })
}
