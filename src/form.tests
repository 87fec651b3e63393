import random
import ./fixtures
import ./model

test "a form that's accepted as it opens changes nothing" (seed: u64) {
  var rng = random.new(seed)
  design = model.random_harbor(edit rng).design
  for position in 0..design.item_count() {
    item = design.item(position) else panic("it has that many")
    expect Form.for_item(item).item() == item
  }
}

test "nor does it at the ends of the ranges" (depth: Depth, slope: Slope, width: Width) {
  item = Item.cut(fixtures.channel("C", [(0, 0), (9, 9)], width, depth, slope))
  expect Form.for_item(item).item() == item
}
