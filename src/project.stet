// A design on a survey, with its estimate and its earlier versions.
import ./design { Design }
import ./estimate { Estimate }
import ./layout { Layout }
import ./survey { Survey }

// An estimate, with what it was worked out for.
pub type Figures { survey: Frozen<Survey>, design: Design, estimate: Estimate }
  claim identical(@estimate, Estimate.of(@survey.value, @design))

// This can take many seconds.
pub fn Figures.of(survey: Frozen<Survey>, design: Design) -> Figures {
  claim identical(result.survey, survey) and result.design == design

  Figures { survey, design, estimate: Estimate.of(survey.value, design) }
}

pub type Project {
  pub readonly survey: Frozen<Survey>,
  pub readonly design: Design,
  pub readonly layout: Layout,
  // There are none after a change, until they've been worked out and accepted.
  figures: Frozen<Figures>?,
  // The whole project is copied at each key, so the history's designs are shared.
  past: List<Frozen<Design>> = [],
  undone: List<Frozen<Design>> = [],
}
  // The layout and the figures are never those of another design.
  claim identical(@layout, Layout.of(@survey.value, @design))
  claim if @figures is some(figures) { figures.design == @design }
  claim every method { identical(@survey, old @survey) }

pub fn Project.new(take survey: Survey, take design: Design) -> Project {
  claim identical(result.survey.value, survey) and result.history() == [design]

  frozen = Frozen.of(survey)
  figures = Frozen.of(Figures.of(frozen, design))
  Project { survey: frozen, design, layout: figures.estimate.layout, figures }
}

pub fn Project.estimate(self) -> read Estimate? {
  claim (result is none) == (@figures is none)
  claim if result is some(estimate) and @figures is some(figures) {
    identical(estimate, Estimate.of(figures.survey.value, @design))
  }

  (try @figures).estimate
}

// Figures that are for another design are ignored.
pub fn Project.accept(edit self, figures: Frozen<Figures>) {
  claim if figures.design == @design { @figures is not none }
  claim @design == old @design and @history() == (old self).history()

  if figures.design == @design { @figures = figures }
}

// Every design that undo and redo can reach, oldest first.
spec fn Project.history(self) -> [Design] {
  @past.map(earlier => earlier.value) + [@design] + @undone.map(later => later.value).reversed()
}

// A change that has been undone still counts.
pub fn Project.was_changed(self) -> Bool {
  claim result == (@history().size > 1)

  @past.size + @undone.size > 0
}

// Makes this the current design, and returns the one that it replaced.
fn Project.switch_to(edit self, take design: Design) -> Frozen<Design> {
  @layout = Layout.of(@survey.value, design)
  @figures = none
  Frozen.of(replace(edit @design, design))
}

pub fn Project.change_to(edit self, take design: Design) {
  claim @design == design

  // The design that it replaces, and all before that, can be had back.
  claim if design != old @design {
    @history() == (old self).history()[..old @past.size + 1] + [design] and @undone.is_empty()
  }

  claim if design == old @design { identical(self, old self) }

  if design == @design { return }
  previous = @switch_to(design)
  @past.push(previous)
  @undone.clear()
}

// Returns false if there's nothing to undo.
pub fn Project.undo(edit self) -> Bool {
  // It takes one step back, if there is one, and forgets nothing.
  claim result == (old @past.size > 0)
  claim @past.size == max(old @past.size - 1, 0) and @history() == (old self).history()

  earlier = @past.pop() else return false
  later = @switch_to(earlier.value)
  @undone.push(later)
  true
}

// Returns false if there's nothing to redo.
pub fn Project.redo(edit self) -> Bool {
  claim result == (old @undone.size > 0)
  claim @undone.size == max(old @undone.size - 1, 0) and @history() == (old self).history()

  later = @undone.pop() else return false
  earlier = @switch_to(later.value)
  @past.push(earlier)
  true
}
