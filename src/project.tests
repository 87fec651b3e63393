import ./fixtures { berth, level_bed }
import ./units

fn dug_to(depth: units.Depth) -> Design {
  Design { cuts: [berth("B", (50, 50), (60, 60), depth, 3)] }
}

test "undo and redo bring back a design with its figures" {
  var project = Project.new(level_bed(), Design {})
  project.change_to(dug_to(6))
  project.change_to(dug_to(7))
  project.change_to(dug_to(7))
  expect project.undo() and project.estimate.tallies[0].floor_mud == 100_000
  expect project.undo() and project.design == Design {}
  expect not project.undo()
  expect project.redo() and project.redo() and project.estimate.tallies[0].floor_mud == 200_000
  expect not project.redo()
}

test "a new change drops what was undone" {
  var project = Project.new(level_bed(), dug_to(6))
  project.change_to(dug_to(7))
  expect project.undo()
  project.change_to(dug_to(8))
  expect not project.redo()
  expect project.undo() and project.design == dug_to(6)
}
