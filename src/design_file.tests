import sim
import system { FakeDisk }
import tasks
import ./fixtures { berth, channel, quay }

with Fs, Disk, FileInfo, FileControl = FakeDisk.new()

fn design_named(name: Str) -> Design {
  Design {
    cuts: [berth(name, (0, 0), (9, 9), 10.125, 2.5), channel("C", [(0, 0), (-5, 7)], 12.5, -1, 3)],
    quays: [quay("Kai \"Süd\"", [(0, 20), (9, 20)], 4)],
  }
}

fn on_disk() -> Design { DesignFile.open("plan.json").design }

test "a design reads back as it was saved" {
  var file = DesignFile.open("plan.json")
  file.save(design_named("A"))
  file.save(design_named("B"))
  expect on_disk() == design_named("B")
}

test "what someone else has saved isn't overwritten" {
  var mine = DesignFile.open("plan.json"), theirs = DesignFile.open("plan.json")
  theirs.save(design_named("Theirs"))
  expect mine.save(design_named("Mine")) fails io.Error { reason: :changed, .. }
  expect on_disk() == design_named("Theirs")
}

test "of two who save at once, one is told, and the other's design is kept" {
  opened = DesignFile.open("plan.json")
  names: List<Text> = ["A", "B"]
  saved = tasks.map(names, name => {
    var file = copy opened
    file.save(design_named(name)) catch _ { return false }
    true
  })

  expect saved.count(is_saved => is_saved) == 1
  expect on_disk() == design_named(if saved[0] { "A" } else { "B" })
}

test "whatever fails, the file holds the old design or the new one" {
  var file = DesignFile.open("plan.json")
  file.save(design_named("Old"))
  is_saved = simulate(() => sim.with_crashes(() => {
    var attempt = copy file
    attempt.save(design_named("New")) catch _ { return false }
    true
  }))

  Disk.restart(Sim.below(9))
  expect on_disk() == design_named("New") or (on_disk() == design_named("Old") and not is_saved)
}
