// A design on a survey, with its estimate and its earlier versions.
import ./design { Design }
import ./estimate { Estimate }
import ./survey { Survey }

pub type Project {
  pub readonly survey: Frozen<Survey>,
  pub readonly design: Design,
  pub readonly estimate: Estimate,
  // The whole project is copied at each key, so the history's designs are shared.
  past: List<Frozen<Design>> = [],
  undone: List<Frozen<Design>> = [],
}
  // The figures are never those of another design.
  claim identical(@estimate, Estimate.of(@survey.value, @design))

pub fn Project.new(take survey: Survey, take design: Design) -> Project {
  estimate = Estimate.of(survey, design)
  Project { survey: Frozen.of(survey), design, estimate }
}

// Makes this the current design, and returns the one that it replaced.
fn Project.switch_to(edit self, take design: Design) -> Frozen<Design> {
  @estimate = Estimate.of(@survey.value, design)
  Frozen.of(replace(edit @design, design))
}

pub fn Project.change_to(edit self, take design: Design) {
  claim @design == design

  if design == @design { return }
  previous = @switch_to(design)
  @past.push(previous)
  @undone.clear()
}

// Returns false if there's nothing to undo.
pub fn Project.undo(edit self) -> Bool {
  earlier = @past.pop() else return false
  later = @switch_to(earlier.value)
  @undone.push(later)
  true
}

// Returns false if there's nothing to redo.
pub fn Project.redo(edit self) -> Bool {
  later = @undone.pop() else return false
  earlier = @switch_to(later.value)
  @past.push(earlier)
  true
}
