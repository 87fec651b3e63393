import random
import sim
import system { FakeDisk }
import tasks
import ./fixtures { berth, channel, quay }
import ./model

with Fs, Disk, FileInfo, FileControl = FakeDisk.new()

fn design_named(name: Str) -> Design {
  Design {
    cuts: [berth(name, (0, 0), (9, 9), 10.125, 2.5), channel("C", [(0, 0), (-5, 7)], 12.5, -1, 3)],
    quays: [quay("Kai \"Süd\"", [(0, 20), (9, 20)], 4)],
  }
}

fn on_disk() -> Design { DesignFile.open("plan.json").design }

test "a design reads back as it was saved" {
  var file = DesignFile.open("plan.json")
  file.save(design_named("A"))
  file.save(design_named("B"))
  expect on_disk() == design_named("B")
}

test "what someone else has saved isn't overwritten" {
  var mine = DesignFile.open("plan.json"), theirs = DesignFile.open("plan.json")
  theirs.save(design_named("Theirs"))
  expect mine.save(design_named("Mine")) fails io.Error { reason: :changed, .. }
  expect on_disk() == design_named("Theirs")
}

test "an earlier version that someone else has put back isn't overwritten" {
  var mine = DesignFile.open("plan.json")
  for name in ["A", "B"] { mine.save(design_named(name)) }
  var theirs = DesignFile.open("plan.json")
  theirs.save(design_named("A"))
  expect mine.save(design_named("New")) fails io.Error { reason: :changed, .. }
}

test "of two who save at once, one is told, and the other's design is kept" {
  opened = DesignFile.open("plan.json")
  names: List<Text> = ["A", "B"]
  saved = tasks.map(names, name => {
    var file = copy opened
    file.save(design_named(name)) catch _ { return false }
    true
  })

  expect saved.count(is_saved => is_saved) == 1
  expect on_disk() == design_named(if saved[0] { "A" } else { "B" })
}

test "whatever fails, the file holds the old design or the new one" {
  var file = DesignFile.open("plan.json")
  file.save(design_named("Old"))
  is_saved = simulate(() => sim.with_crashes(() => {
    var attempt = copy file
    attempt.save(design_named("New")) catch _ { return false }
    true
  }))

  Disk.restart(Sim.below(9))
  expect on_disk() == design_named("New") or (on_disk() == design_named("Old") and not is_saved)
}

test "a save that failed doesn't stand in the way of later ones" {
  var file = DesignFile.open("plan.json")
  file.save(design_named("Old"))
  simulate(() => {
    for name in ["A", "B"] {
      file.save(design_named(name)) catch _ {}
    }
  })

  file.save(design_named("New"))
  expect on_disk() == design_named("New")
}

test "a save that failed after it had replaced the file doesn't block the next" {
  var file = DesignFile.open("plan.json")
  file.save(design_named("Old"))
  simulate(
    replay: "lost_request(Disk.sync_yielding, 2), errors(Disk.sync, 1, failed(full))",
    () => { expect file.save(design_named("A")) fails io.Error { .. } },
  )

  expect on_disk() == design_named("A")
  file.save(design_named("New"))
  expect on_disk() == design_named("New")
}

test "a file that has become unreadable isn't overwritten" {
  var file = DesignFile.open("plan.json")
  if each(true, false) { file.save(design_named("Old")) }
  damaged = each("", "\{half")
  Fs.files["plan.json"] = copy damaged.bytes
  expect file.save(design_named("New")) fails io.Error { reason: :changed, .. }
  expect Fs.files["plan.json"] == damaged.bytes
}

test "any design reads back as it was saved" (seed: u64) {
  run_as_written()
  var rng = random.new(seed)
  design = model.random_harbor(edit rng).design
  var file = DesignFile.open("plan.json")
  file.save(design)
  expect on_disk() == design
}

test "a file from an earlier version opens with no later setting, and any visible name" {
  line = `[{"east":0,"north":0},{"east":9,"north":0}]`
  floor = `{"kind":"channel","width":4,"center_line":` + line + `}`
  saved = `{"cuts":[{"name":"C\u200b","depth":8,"slope":1,"floor":`
    + floor
    + `}],`
    + `"quays":[{"name":"C","strip_width":2,"face":`
    + line
    + `}]}`
  Fs.files["plan.json"] = copy saved.bytes
  expect on_disk() == Design {
    cuts: [channel("C\u{200b}", [(0, 0), (9, 0)], 4, 8, 1)],
    quays: [quay("C", [(0, 0), (9, 0)], 2)],
    least_thickness: 0,
  }
}
