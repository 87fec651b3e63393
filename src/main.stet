// dredge SURVEY DESIGN
//
// Draws channels and berths over harbor soundings, and works out how much mud must come out.
import cli
import io
import screen_io { ScreenIo }
import system
import tasks
import terminal
import extra/term_ui as ui
import ./app { App }
import ./ascii_grid
import ./design { Design }
import ./design_file { DesignFile }
import ./estimate { Estimate }
import ./estimator
import ./picture { Look }
import ./project { Project }
import ./report
import ./survey { Survey, Values }
import ./view

// Designs dredge cuts over SURVEY, which is an Esri ASCII grid of depths in meters. They're kept
// in DESIGN, which is made if it's missing.
data Options {
  survey: cli.File,
  design: cli.File,
  report: Bool,      // print the report and exit
  elevations: Bool,  // the grid's values count upward, so the bed is negative
}

Options is cli.Cli { survey as "SURVEY", design as "DESIGN" }

// How long the program has to finish after a signal such as SIGTERM.
const time_to_stop = 5s

const save_interval = 250ms

// The only way that it writes to a file is to save a design, which has to have been opened first.
claim never uses files except [files.read, DesignFile.save]
claim before DesignFile.save(_, _) { DesignFile.open returned _ }

type State { app: App, file: DesignFile }

type Failure { message: LogLine }

fn load_survey(path: Path, values: Values) -> Survey {
  text = io.read_text(path) catch e { fail Failure { message: "can't read the survey: {e}" } }
  ascii_grid.parse(text, values) catch e {
    fail Failure { message: "can't read the survey: {system.unquoted_line(e.message)}" }
  }
}

fn open_design(path: Path) -> DesignFile {
  DesignFile.open(path) catch e {
    reason: LogLine = match e {
      io.Error(problem) => "{problem}"
      design_file.BadDesign(problem) => system.unquoted_line(problem.message)
    }

    fail Failure { message: "can't read the design: {reason}" }
  }
}

fn print_report(survey: Survey, design: Design) -> u8 {
  io.write_stdout(report.full(survey, design, Estimate.of(survey, design))) catch e {
    if e.reason is :closed { return 141 }  // as a shell reports a closed pipe
    fail Failure { message: "can't write the report: {e}" }
  }

  0
}

fn State.needs_saving(self) -> Bool {
  @app.project.design != @file.design or @app.save_problem is not none
}

// Work can go on after a save has failed, and it's tried again until it succeeds.
fn State.autosave(edit self) {
  if not (@needs_saving() and ui.every("save", save_interval)) { return }
  @app.save_problem = none
  @file.save(@app.project.design) catch e { @app.save_problem = "{e}" }
}

fn State.show(edit self, look: Look) {
  // Keys and saves wait for this function, so it never works out an estimate.
  claim Estimate.of never called

  estimator.collect(edit @app.project)
  view.show(edit @app, look)
  @autosave()
}

// The file may have been replaced or deleted since it was saved. If this last save fails, the
// design is printed, so that the work isn't lost.
fn State.save_at_exit(edit self) {
  spec drawn = old @app.project.design
  claim if succeeds { @file.design == drawn }
  claim if fails {
    any Console.print(text) returned _ { text == design_file.encode(drawn).trim_end() }
  }

  // A design that was changed isn't taken to be saved on the word of an earlier save.
  claim if succeeds and (old @app.project).was_changed() {
    DesignFile.is_intact returned true or DesignFile.save returned _
  }

  is_displaced = @app.project.was_changed() and not @file.is_intact()
  if not (@needs_saving() or is_displaced) { return }
  @file.save(@app.project.design) catch e {
    Console.print(design_file.encode(@app.project.design).trim_end())
    fail Failure { message: "can't save the design, so it's printed above: {e}" }
  }
}

// Takes over the terminal, runs the view until it ends, and then puts the terminal back.
fn run_on_screen(edit state: State) -> ui.Ending {
  look: Look = if terminal.palette(:output) is :ansi256 | :true_color { :colors } else { :glyphs }
  options = ui.Options {
    uses_mouse: false,
    uses_alt: false,
    redraw_on: estimator.finished,
    frame_interval: 0s,
  }

  survey = copy state.app.project.survey
  (ending, received) = terminal.full_screen(time_to_stop, screen => with ScreenIo = screen.io() {
    tasks.cancel_when(
      () => ui.run(
        edit state,
        options,
        (edit draft, edit provider) => with ui.View = edit provider { draft.show(look) },
      ),
      () => estimator.work(survey),
    )
  }) catch e {
    fail Failure { message: "can't use the terminal: {e}" }
  }

  // If a signal stopped the program, it exits by that signal once main has returned.
  if received is some(signal) { Signals.exit_with_signal(signal) }
  ending
}

fn run(options: Options) -> u8 {
  // However the screen ends, the design is then saved or printed, and a failure isn't hidden.
  claim after run_on_screen(_) returned _ { State.save_at_exit called }
  claim after run_on_screen(_) failed { State.save_at_exit called }
  claim if succeeds { State.save_at_exit never failed }

  // There's one survey, so no figures can be for another.
  claim Survey.new.calls.size <= 1

  // Asking for the report changes no file.
  claim if options.report { DesignFile.save never called }

  values: Values = if options.elevations { :elevations } else { :depths }
  survey = load_survey(options.survey.path(), values)
  file = open_design(options.design.path())
  if options.report {
    if not file.exists() {
      fail Failure { message: "can't read the design: there's no such file" }
    }

    return print_report(survey, file.design)
  }

  if file.is_folder_missing() {
    fail Failure { message: "can't keep the design in {options.design}: its folder is missing" }
  }

  var state = State { app: App.new(Project.new(survey, file.design)), file }
  ending = run_on_screen(edit state) catch failure {
    state.save_at_exit()
    fail failure
  }

  state.save_at_exit()
  match ending {
    :quit => 0
    :interrupted => 130  // as a shell reports Ctrl-C
  }
}

fn main() -> u8 {
  options = cli.read<Options>("dredge") catch e { return cli.report(e) }
  run(options) catch failure { io.report(1, "dredge: {failure.message}") }
}
