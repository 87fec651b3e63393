// A design on a survey, with its estimate and its earlier versions.
import ./design { Design }
import ./estimate { Estimate }
import ./layout { Layout }
import ./survey { Survey }

// An estimate, with what it was worked out for.
pub type Calculation { survey: Frozen<Survey>, design: Design, estimate: Estimate }
  claim identical(@estimate, Estimate.of(@survey.value, @design))

// This can take many seconds.
pub fn Calculation.of(survey: Frozen<Survey>, design: Design) -> Calculation {
  claim identical(result.survey, survey) and result.design == design

  Calculation { survey, design, estimate: Estimate.of(survey.value, design) }
}

pub type Project {
  pub readonly survey: Frozen<Survey>,
  pub readonly design: Design,
  pub readonly layout: Layout,
  // There's none after a change, until it has been worked out and accepted.
  calculation: Frozen<Calculation>?,
  // The whole project is copied at each key, so the history's designs are shared.
  past: List<Frozen<Design>> = [],
  undone: List<Frozen<Design>> = [],
}
  // The layout and the estimate are never those of another design.
  claim identical(@layout, Layout.of(@survey.value, @design))
  claim if @calculation is some(calculation) { calculation.design == @design }
  claim every method { identical(@survey, old @survey) }

pub fn Project.new(take survey: Survey, take design: Design) -> Project {
  claim identical(result.survey.value, survey) and result.history() == [design]

  frozen = Frozen.of(survey)
  calculation = Frozen.of(Calculation.of(frozen, design))
  Project { survey: frozen, design, layout: calculation.estimate.layout, calculation }
}

pub fn Project.estimate(self) -> read Estimate? {
  claim (result is none) == (@calculation is none)
  claim if result is some(estimate) and @calculation is some(calculation) {
    identical(estimate, Estimate.of(calculation.survey.value, @design))
  }

  (try @calculation).estimate
}

// One that's for another design is ignored.
pub fn Project.accept(edit self, calculation: Frozen<Calculation>) {
  claim if calculation.design == @design { @calculation is not none }
  claim @design == old @design and @history() == (old self).history()

  if calculation.design == @design { @calculation = calculation }
}

// Every design that undo and redo can reach, oldest first.
spec fn Project.history(self) -> [Design] {
  @past.map(earlier => earlier.value) + [@design] + @undone.map(later => later.value).reversed()
}

// A change that has been undone still counts.
pub fn Project.was_changed(self) -> Bool {
  claim result == (@history().size > 1)

  @past.size + @undone.size > 0
}

// Makes this the current design, and returns the one that it replaced.
fn Project.switch_to(edit self, take design: Design) -> Frozen<Design> {
  @layout = Layout.of(@survey.value, design)
  @calculation = none
  Frozen.of(replace(edit @design, design))
}

pub fn Project.change_to(edit self, take design: Design) {
  claim @design == design

  // The design that it replaces, and all before that, can be had back.
  claim if design != old @design {
    @history() == (old self).history()[..old @past.size + 1] + [design] and @undone.is_empty()
  }

  claim if design == old @design { identical(self, old self) }

  if design == @design { return }
  previous = @switch_to(design)
  @past.push(previous)
  @undone.clear()
}

// Returns false if there's nothing to undo.
pub fn Project.undo(edit self) -> Bool {
  // It takes one step back, if there is one, and forgets nothing.
  claim result == (old @past.size > 0)
  claim @past.size == max(old @past.size - 1, 0) and @history() == (old self).history()

  earlier = @past.pop() else return false
  later = @switch_to(earlier.value)
  @undone.push(later)
  true
}

// Returns false if there's nothing to redo.
pub fn Project.redo(edit self) -> Bool {
  claim result == (old @undone.size > 0)
  claim @undone.size == max(old @undone.size - 1, 0) and @history() == (old self).history()

  later = @undone.pop() else return false
  earlier = @switch_to(later.value)
  @past.push(earlier)
  true
}
