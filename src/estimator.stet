// Works out a project's figures on another thread, so that keys and saves don't wait for them.
import cores
import tasks
import ./design { Design }
import ./project { Calculation, Project }
import ./survey { Survey }

const asked = tasks.Notify.new()

// Wakes the screen when there are new figures to collect.
pub const finished = tasks.Notify.new()

shared port Estimator = Jobs { ask, take_next, has_next, deliver, latest }
default Estimator = Jobs {}

// Only the newest design matters, so there's never a queue.
type Jobs { last_asked: Design? = none, next: Design? = none, done: Frozen<Calculation>? = none }

fn Jobs.ask(edit self, design: Design) {
  if @last_asked == design { return }
  (@last_asked, @next) = (design, design)
  asked.wake_all()
}

fn Jobs.take_next(edit self) -> Design? { @next.take() }

fn Jobs.has_next(self) -> Bool { @next is not none }

fn Jobs.deliver(edit self, take calculation: Frozen<Calculation>) {
  @done = calculation
  finished.wake_all()
}

fn Jobs.latest(self) -> Frozen<Calculation>? { @done }

// Gives the project its figures if they're ready, and otherwise asks for them. It never waits.
pub fn collect(edit project: Project) {
  if project.estimate() is not none { return }
  if Estimator.latest() is some(calculation) { project.accept(calculation) }
  if project.estimate() is none { Estimator.ask(project.design) }
}

// Works on what `collect` asks for, until it's canceled. A newer design cuts short the work on an
// older one. As it's a pool, a panic ends just that work, and not the program.
pub fn work(survey: Frozen<Survey>) {
  tasks.workers(
    max_tasks: 1,
    () => asked.wait_for_item(() => Estimator.take_next()),
    design => {
      calculation = tasks.cancel_when(
        () => cores.compute(() => Frozen.of(Calculation.of(survey, design))),
        () => { _ = asked.wait_until(() => Estimator.has_next()) },
      )
      Estimator.deliver(calculation else return)
    },
  )
}
