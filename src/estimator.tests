import ./estimate { Estimate }
import ./fixtures { bed, dug_to, estimate_in }
import ./units { Meters }

// Collects at each wake, as the screen does, until the figures have come or the time is up.
fn wait_for_figures(edit project: Project, time: Duration) {
  _ = finished.wait_until(time, () => {
    collect(edit project)
    project.estimate() is not none
  })
}

type Change = deepen | undo | redo
type Pause = Int where 0 <= it <= 3
type Changes = List<(Change, Pause)> where it.size <= 8

test "however changes and work overlap, just the current design's figures come" (changes: Changes) {
  var project = Project.new(bed(200, 20, (_, _) => 5), dug_to(6))
  survey = copy project.survey
  simulate(
    except: [:outage],
    () => tasks.cancel_when(
      () => {
        for at, (change, pause) in changes {
          match change {
            :deepen => project.change_to(dug_to(Meters(7 + at % 3)))
            :undo => _ = project.undo()
            :redo => _ = project.redo()
          }

          collect(edit project)
          if pause > 0 { wait_for_figures(edit project, 1ms * (pause - 1)) }
          if project.estimate() is some(estimate) {
            expect estimate.tallies == Estimate.of(survey.value, project.design).tallies
          }
        }

        wait_for_figures(edit project, forever)
      },
      () => work(survey),
    ),
  )

  expect estimate_in(project).tallies == Estimate.of(survey.value, project.design).tallies
}
