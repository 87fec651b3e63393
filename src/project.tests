import ./fixtures { dug_to, estimate_in, calculation_for, level_bed }

fn Project.worked_out_mud(edit self) -> Int {
  @accept(calculation_for(self))
  estimate_in(self).tallies[0].floor_mud
}

test "undo and redo bring back a design with its figures" {
  var project = Project.new(level_bed(), Design {})
  project.change_to(dug_to(6))
  project.change_to(dug_to(7))
  project.change_to(dug_to(7))
  expect project.undo() and project.worked_out_mud() == 1_600_000
  expect project.undo() and project.design == Design {}
  expect not project.undo()
  expect project.redo() and project.redo() and project.worked_out_mud() == 3_200_000
  expect not project.redo()
}

test "a new change drops what was undone" {
  var project = Project.new(level_bed(), dug_to(6))
  project.change_to(dug_to(7))
  expect project.undo()
  project.change_to(dug_to(8))
  expect not project.redo()
  expect project.undo() and project.design == dug_to(6)
}

test "figures that come after the next change are ignored" {
  var project = Project.new(level_bed(), Design {})
  project.change_to(dug_to(6))
  late = calculation_for(project)
  project.change_to(dug_to(7))
  project.accept(late)
  expect project.estimate() is none
  expect project.worked_out_mud() == 3_200_000
  project.accept(late)
  expect estimate_in(project).tallies[0].floor_mud == 3_200_000
}
