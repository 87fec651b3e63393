import random
import ./model { Harbor, rounding }

// What the legend says should be here, or none if the spot is too near the edge of a cut to tell.
fn model_ink(harbor: Harbor, point: Point) -> Ink? {
  is_protected = harbor.design.quays.any(quay => model.from_strip(quay, point) == 0.0)
  (depth, limit) = (harbor.design_depth(point), harbor.limit_depth(point))
  ground = harbor.bed_at(point) else harbor.top()
  from_floors = harbor.from_floors(point)
  if depth.is_near(ground, rounding) or 0.0 < from_floors < rounding { return none }
  if limit.is_near(ground, rounding) { return none }
  if harbor.bed_at(point) is none {
    if limit > ground or from_floors == 0.0 { return :unknown_dig }
    return if is_protected { :strip } else { :unsurveyed }
  }

  if harbor.is_borderline(depth - ground) or harbor.is_borderline(limit - ground) { return none }
  is_dug = harbor.worth_digging(limit - ground) > 0.0
  if is_protected {
    return if is_dug { :undercut } else { :strip }
  }

  if harbor.worth_digging(depth - ground) > 0.0 { return :side }
  if is_dug { :overdredge } else { :water }
}

test "the map of any harbor shows its mud, overdredge, strips and what's unsurveyed" (seed: u64) {
  var rng = random.new(seed)
  harbor = model.random_harbor(edit rng)
  project = Project.new(harbor.survey(), harbor.design)
  for _ in 0..300 {
    point = model.random_point(edit rng)
    expected = model_ink(harbor, point) else continue

    // The model doesn't tell these kinds of ground apart.
    shown: Ink = match ground_pixel(project, point).ink {
      :floor => :side
      :land | :deep_enough => :water
      :blank => :unsurveyed
      other => other
    }

    expect shown == expected
  }
}
