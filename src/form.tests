import random
import ./fixtures
import ./model

test "a form that's accepted as it opens changes nothing" (seed: u64) {
  var rng = random.new(seed)
  design = model.random_harbor(edit rng).design
  for position in 0..design.item_count() {
    item = design.item(position) else panic("it has that many")
    expect Form.for_item(item).item() == item
  }
}

test "an untouched form changes nothing at the ends of the ranges" (
  depth: Depth,
  slope: Slope,
  width: Width,
) {
  item = Item.cut(fixtures.channel("C", [(0, 0), (9, 9)], width, depth, slope))
  expect Form.for_item(item).item() == item
}

test "any allowance can be typed, unless it takes the cut past 12,000 m" (
  depth: Depth,
  overdredge: Allowance,
) {
  cut = fixtures.berth("B", (0, 0), (9, 9), each(depth, 11_990, 11_999.6), 3)
  var form = Form.for_item(:cut(cut))
  form.entries[3].typed = "{overdredge}"
  if cut.depth.units + overdredge.units <= 12_000_000 {
    expect form.item() == :cut(fixtures.allowing(cut, overdredge))
  } else {
    expect form.item() fails Refusal { .. }
  }
}
