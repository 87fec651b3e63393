// These tests run the real main on a fake terminal. Time is simulated, so waiting takes no time.
import sockets { FakeSignals }
import system { FakeDisk, FakeEnv, FakeLog, FakeStdin, FakeStdout }
import tasks
import unix { FakeTerminal }
import extra/tui
import ./design { Design }
import ./fixtures { berth, berth_b, quay }
import ./reading { row_of }

// The file of a survey that's 200 m square. `value` is given the south-west corner of each cell.
fn survey_file(cell_size: Size, marker: Str?, value: fn(Int, Int) -> Text) -> List<u8> {
  count = 200 / cell_size
  var text = "ncols {count}\nnrows {count}\nxllcorner 0\nyllcorner 0\ncellsize {cell_size}\n"
  if marker is some(declared) { text += "NODATA_value {declared}\n" }
  for row in reverse 0..count {
    for column in 0..count { text += "{value(column * cell_size, row * cell_size)} " }
  }

  text.into_bytes()
}

// A level bed, 5 m deep.
fn disk_with_survey() -> FakeDisk {
  var disk = FakeDisk.new()
  disk.files["harbor.asc"] = survey_file(5, none, (_, _) => "5")
  disk
}

with Env = FakeEnv { vars: Map(), arguments: ["harbor.asc", "plan.json"] },
  Fs, Disk, FileInfo, FileControl = disk_with_survey(),
  Log = FakeLog.new(),
  Signals = FakeSignals.new(),
  Stdin = FakeStdin { input: [], stays_open: true },
  Stdout, Console = FakeStdout.new(),
  Terminal = FakeTerminal.new()

// Replaces the survey with one of 2 m cells.
fn write_survey(marker: Str?, value: fn(Int, Int) -> Text) {
  Fs.files["harbor.asc"] = survey_file(2, marker, value)
}

const saved_plan =
  `{"cuts":[{"name":"Pocket","depth":9,"slope":3,"floor":{"kind":"berth","outline":[`
    + `{"east":50,"north":80},{"east":150,"north":80},{"east":150,"north":120},{"east":50,"north":120}`
    + `]}}],"quays":[{"name":"Pier","strip_width":11,"face":[`
    + `{"east":0,"north":140},{"east":200,"north":140}]}]}`

// A berth that's 10 m deep, in an earlier version's file, on a bed that's 8 m deep.
fn write_old_berth() {
  write_survey(none, (_, _) => "8")
  old_plan = saved_plan.replace(":80", ":50").replace(":120", ":100").replace(":9,", ":10,")
  Fs.files["plan.json"] = copy old_plan.bytes
}

const draw_berth = "bLK\r\r"

fn saved_names() -> List<Text> {
  DesignFile.open("plan.json").design.cuts.map(cut => cut.name)
}

fn replace_plan(contents: Str?) {
  match contents {
    some(text) => io.save("plan.json", text)
    none => io.remove("plan.json")
  } catch e {
    panic("{e}")
  }
}

// Runs the program, and `meanwhile` beside it.
fn main_beside(meanwhile: fn()) -> u8 {
  var code: u8 = 0
  (code, _) = tasks.all(() => main(), () => meanwhile())
  code
}

fn printed_report(design: Design) -> Text {
  Fs.files["plan.json"] = design_file.encode(design).into_bytes()
  Env.arguments.push_unique("--report")
  Stdout.out.clear()
  expect main() == 0
  Stdout.out.utf8_lossy()
}

// The Total of all areas, as it's printed.
fn total_in(text: Str) -> Text { row_of(text, "All areas").words().list()[2] }

fn screen() -> Text {
  var pane = tui.Pane.new(80, 24, 0)
  _ = pane.push(Stdout.out)
  pane.frame(0).text()
}

fn is_printed() -> Bool { Stdout.out.contains(`"cuts"`) }

// Starting and stopping

test "q quits, and the terminal is put back" {
  // If the q were lost, the program would rightly keep running.
  run_as_written()
  Stdin.after(2s, "q")
  expect main() == 0 and Terminal.mode is :normal
  expect Stdout.out.contains("bed")
}

test "Ctrl-C isn't a success" {
  run_as_written()
  Stdin.after(1s, "\x03")
  expect main() == 130
}

test "the terminal is put back after SIGTERM" {
  run_as_written()  // If the signal were lost, the program would rightly keep running.
  Signals.after(1s, :term)
  _ = main()
  expect Terminal.mode is :normal and Signals.exit_signal == :term
}

test "the program says so if there's no terminal" {
  Terminal.attached = false
  expect main() == 1 and Log.lines.any(line => line.contains("can't use the terminal"))
}

// Reading the survey

test "a survey that can't be read is refused" {
  Fs.files["harbor.asc"] = copy "ncols many".bytes
  expect main() == 1
  expect Log.lines == ["dredge: can't read the survey: line 1: ncols isn't a number"]
}

test "--elevations turns the grid over" {
  Env.arguments.append(["--report", "--elevations"])
  Fs.files["plan.json"] = copy saved_plan.bytes
  expect main() == 0 and Stdout.out.contains("56,000")
}

// The bed is 8 m deep, but for 100 cells under the berth's floor.
fn write_survey_with_patch(marker: Str?, patch: Str) {
  write_survey(marker, (x, y) => if 90 <= x < 110 and 60 <= y < 80 { patch } else { "8" })
}

test "a marker that the cells spell with more or fewer digits is still unsurveyed" {
  (marker, patch) = each(
    ("-9999.9", "-9999.9004"),
    ("-9999.9004", "-9999.9"),
    ("-99.99", "-99.989998"),
    ("-3.4028235e+38", "-3.4028234663852886e+38"),
    ("-3.4028234663852886e+38", "-3.40282e+38"),
  )
  write_survey_with_patch(marker, patch)
  text = printed_report(Design { cuts: [berth_b()] })
  expect total_in(text) == "11,076" and text.contains("B: 100 cells, 400 m²")
  expect text.ends_with("\n\nGrid read as depths: soundings from 8.0 to 8.0 m deep.\n")
}

test "cells that nearly match the marker don't pass as safe with --elevations" {
  write_survey("-9999.9", (_, y) => if y < 100 { "-8" } else { "-9999.9004" })
  Env.arguments.push("--elevations")
  text =
    printed_report(Design { cuts: [berth_b()], quays: [quay("Q", [(50, 112), (150, 112)], 10)] })
  expect total_in(text) == "11,238" and text.contains("B: 1,108 cells, 4,432 m²")
  expect text.contains("B may undercut Q: its slope reaches unsurveyed ground in the strip.")
}

test "a value that's further from the marker is a sounding" {
  cases: List<(Text?, Text, Text, Text)> = [
    ("0", "0.001", "15,076", "0.001 to 8.0"),
    ("-9999.9", "-9999.7", "4,014,956", "-9999.7 to 8.0"),
    (none, "999", "11,076", "8.0 to 999.0"),
  ]
  (marker, patch, total, range) = each(cases)
  write_survey_with_patch(marker, patch)
  text = printed_report(Design { cuts: [berth_b()] })
  expect total_in(text) == total and not text.contains(" cells, ")
  expect text.ends_with("soundings from {range} m deep.\n")
}

test "the report says which way up it read a grid that's mostly land" {
  write_survey(none, (_, y) => if y >= 90 { "3" } else { "-8" })
  design = Design { cuts: [berth("B", (50, 20), (150, 70), 10, 3)] }
  upside_down = printed_report(design)
  expect total_in(upside_down) == "231,315" and not upside_down.contains("datum")
  expect upside_down.ends_with("\n\nGrid read as depths: soundings from -8.0 to 3.0 m deep.\n")

  Env.arguments.push("--elevations")
  upright = printed_report(design)
  expect total_in(upright) == "20,017"
  expect upright.ends_with("""

    Most of this survey is above datum. Check whether to leave out --elevations.

    Grid read as elevations: soundings from -3.0 to 8.0 m deep.

    """)
}

test "the report says so if the grid has no soundings" {
  write_survey("-1", (_, _) => "-1")
  expect printed_report(Design { cuts: [berth_b()] })
    .ends_with("\n\nGrid read as depths: no soundings.\n")
}

test "the screen's first warning and its report say which way up the grid was read" {
  run_as_written()
  Env.arguments.push("--elevations")
  Stdin.after(1s, "r")
  Stdin.after(3s, "qq")
  code = main_beside(() => {
    _ = tasks.sleep(500ms)
    expect screen().contains("Check whether to leave out --elevations.")
    _ = tasks.sleep(2s)
    expect screen().contains("Grid read as elevations: soundings from -5.0 to -5.0 m deep.")
  })

  expect code == 0
}

// Opening the design

test "a design that can't be read is refused, and left as it is" {
  (right, wrong, reason) = each(
    (`"slope":3`, `"slope":0`, "cuts[0].slope"),
    (`"depth":9`, `"depth":9,"color":1`, "color"),
    (`"depth":9`, `"depth":9,"overdredge":-0.1`, "cuts[0].overdredge"),
    (`"depth":9`, `"depth":9,"overdredge":10.001`, "cuts[0].overdredge"),
    (`"depth":9`, `"depth":9,"overdredge":0.0001`, "cuts[0].overdredge"),
    (`"depth":9`, `"depth":11999.6,"overdredge":0.5`, "may not pass 12000"),
    (`"Pier"`, `"pocket"`, "the same name"),
    (`"Pier"`, `"\u200b"`, "must be visible text"),
    (`"Pocket"`, `"\u3164 \u2800"`, "must be visible text"),
    (`"east":150,"north":80`, `"east":0,"north":100`, "crossed sides"),
    (`"east":200`, `"east":0`, "two points"),
    (`"quays"`, `"land_height":-1,"quays"`, "land_height"),
    (`"quays"`, `"land_height":12001,"quays"`, "land_height"),
    (`"quays"`, `"land_height":3.0001,"quays"`, "land_height"),
    (`"quays"`, `"least_thickness":-0.1,"quays"`, "least_thickness"),
    (`"quays"`, `"least_thickness":1.001,"quays"`, "least_thickness"),
    (`"quays"`, `"least_thickness":0.0001,"quays"`, "least_thickness"),
    ("]}]}", "", "can't read the design"),
  )
  damaged = saved_plan.replace(right, wrong)
  Fs.files["plan.json"] = copy damaged.bytes
  expect main() == 1 and Log.lines[0].contains(reason)
  expect Fs.files["plan.json"] == damaged.bytes
}

test "a design that the disk won't give up isn't taken for a missing one" {
  Fs.files["plan.json/inside"] = []
  Terminal.attached = false
  expect main() == 1 and Log.lines[0].contains("can't read the design")
}

test "a design in a missing folder is refused before the screen opens, until the folder is made" {
  run_as_written()
  Env.arguments[1] = "plans/a.json"
  Stdin.after(1s, "q")
  expect main() == 1 and Stdout.out.is_empty()
  expect Log.lines == ["dredge: can't keep the design in plans/a.json: its folder is missing"]
  expect io.list_names(".") == ["harbor.asc"]

  io.make_folders("plans")
  expect main() == 0 and Stdout.out.contains("Nothing")
}

test "wherever the design is to go, the screen opens just if a drawing can be kept there" {
  run_as_written()
  io.make_folders("plans/old")
  folders: List<Text> = ["", "./", "/here/", "plans/", "old/", "new/", "../", "harbor.asc/"]
  name = "{each(folders)}{each("", "old/", "../")}{each("a.json", "a/")}"
  path = system.any_path(name)
  can_be_kept = {
    io.save(path, "")
    io.remove(path)
    true
  } catch _ {
    false
  }

  Env.arguments[1] = name
  Stdin.after(1s, "{draw_berth}q")
  if can_be_kept {
    expect main() == 0 and DesignFile.open(path).design.cuts.size == 1
  } else {
    changes = Fs.changes_tried
    expect main() == 1 and Stdout.out.is_empty() and Fs.changes_tried == changes
  }
}

// The report and the figures

test "--report prints the report without a terminal" {
  Env.arguments.push("--report")
  Terminal.attached = false
  expect main() == 1 and Log.lines == ["dredge: can't read the design: there's no such file"]

  Fs.files["plan.json"] = copy saved_plan.bytes
  expect main() == 0
  expect Stdout.out.contains("16,000") and Stdout.out.contains("Pocket undercuts Pier")
}

test "a report that can't be written is a failure, but a closed pipe gets no message" {
  Env.arguments.push("--report")
  Fs.files["plan.json"] = copy saved_plan.bytes
  Stdout.write_unbuffered.answer_next(:failed(:closed))
  expect main() == 141 and Log.lines.is_empty()
  Stdout.write_unbuffered.answer_next(:failed(:full))
  expect main() == 1 and Log.lines[0].contains("can't write the report")
}

test "a land height that's typed is saved, and --report uses it" {
  run_as_written()
  Fs.files["plan.json"] = copy saved_plan.bytes
  Stdin.after(1s, "t30.125\rq")
  expect main() == 0 and Fs.files["plan.json"].contains(`"land_height": 30.125`)

  Env.arguments.push("--report")
  expect main() == 0 and Stdout.out.contains("Pocket: runs off the edge")
  expect Stdout.out.contains("at most 30.125 m above datum")
}

test "an old file has no overdredge until an allowance is typed, which --report then uses" {
  run_as_written()
  write_old_berth()
  Env.arguments.push("--report")
  expect main() == 0 and Stdout.out.contains("11,876") and not Stdout.out.contains("Overdredge")

  _ = Env.arguments.pop()
  Stdin.after(1s, "e\t\t\t0.5\rq")
  expect main() == 0 and Fs.files["plan.json"].contains(`"overdredge": 0.5`)

  Env.arguments.push("--report")
  expect main() == 0 and Stdout.out.contains("0.5    3,464        107   15,447     7.1")
}

test "an old file has no least thickness until one is typed, which --report then uses" {
  run_as_written()
  write_old_berth()
  Env.arguments.push("--report")
  expect main() == 0 and Stdout.out.contains("11,876") and not Stdout.out.contains("thick")

  _ = Env.arguments.pop()
  Stdin.after(1s, "i0.5\rq")
  expect main() == 0 and Fs.files["plan.json"].contains(`"least_thickness": 0.5`)

  Env.arguments.push("--report")
  expect main() == 0
  expect Stdout.out.contains("10,000  1,664  11,664  6,264     4.2\nMud under 0.5 m thick isn't")
}

test "after quick changes, the figures that --report gives come to the screen without another key" {
  run_as_written()
  write_old_berth()
  gap = each(0ms, 30ms)
  for at in 0..20 { Stdin.after(1s + gap * at, "]") }
  Stdin.after(3s, "q")
  (code, shown) = tasks.all(
    () => main(),
    () => {
      _ = tasks.sleep(2s)
      screen()
    },
  )

  design = DesignFile.open("plan.json").design
  expect code == 0 and design.cuts[0].depth == 12 and not shown.contains("Working")
  expect shown.contains(" {total_in(printed_report(design))} m³")
}

// Saving

test "a drawing is saved however the program ends, and is there the next time" {
  run_as_written()
  Stdin.after(1s, draw_berth)
  match each("q", "\x03", "hang up") {
    "hang up" => Signals.after(1010ms, :hup)
    key => Stdin.after(1010ms, key)
  }

  _ = main()
  expect saved_names() == ["Berth 1"]

  Stdin.after(1s, "{draw_berth}q")
  _ = main()
  expect saved_names() == ["Berth 1", "Berth 2"]
}

test "just looking leaves the file as it was" {
  run_as_written()
  Fs.files["plan.json"] = copy saved_plan.bytes
  Stdin.after(1s, "LK\t")
  Stdin.after(2s, "q")
  expect main() == 0 and Fs.files["plan.json"] == saved_plan.bytes
}

test "a change is saved while the program runs, and a failed save is tried again" {
  run_as_written()
  Stdin.after(1s, draw_berth)
  Stdin.after(3s, draw_berth)
  Stdin.after(9s, "q")
  code = main_beside(() => {
    _ = tasks.sleep(2s)
    expect saved_names() == ["Berth 1"]
    room = replace(edit Fs.free_bytes, 0)
    _ = tasks.sleep(2s)
    expect saved_names() == ["Berth 1"] and Stdout.out.contains("Not saved")
    Fs.free_bytes = room
    _ = tasks.sleep(2s)
    expect saved_names() == ["Berth 1", "Berth 2"]
  })

  expect code == 0
}

test "a design that can't be saved is printed at the end" {
  run_as_written()
  Fs.free_bytes = 0
  Stdin.after(1s, draw_berth)
  Stdin.after(2s, "q")
  expect main() == 1
  expect Stdout.out.contains("Not saved") and Stdout.out.contains(`"name": "Berth 1"`)
}

test "a folder that vanishes later is a failed save" {
  run_as_written()
  Env.arguments[1] = "plans/a.json"
  io.make_folders("plans")
  Stdin.after(2s, "{draw_berth}q")
  code = main_beside(() => {
    _ = tasks.sleep(1s)
    io.remove("plans") catch e { panic("{e}") }
  })

  expect code == 1 and Stdout.out.contains(`"name": "Berth 1"`) and not io.exists("plans")
}

test "a file that's as it was saved isn't written again at the end" {
  run_as_written()
  Stdin.after(1s, draw_berth)
  Stdin.after(3s, "q")
  (code, changes) = tasks.all(
    () => main(),
    () => {
      _ = tasks.sleep(2s)
      Fs.changes_tried
    },
  )

  expect code == 0 and Fs.changes_tried == changes and saved_names() == ["Berth 1"]
}

// When someone else changes the design's file

test "if someone else saves during a session, both designs survive" {
  run_as_written()
  Stdin.after(2s, draw_berth)
  Stdin.after(4s, "q")
  code = main_beside(() => {
    _ = tasks.sleep(1s)
    Fs.files["plan.json"] = copy saved_plan.bytes
  })

  expect code == 1 and Fs.files["plan.json"] == saved_plan.bytes
  expect Stdout.out.contains("Not saved") and Stdout.out.contains(`"name": "Berth 1"`)
}

// Types the keys, and quits well after someone else has replaced the file, or with none, deleted
// it.
fn quit_after_replacing(keys: Str, contents: Str?) -> u8 {
  run_as_written()
  Stdin.after(1s, keys)
  Stdin.after(4s, "q")
  main_beside(() => {
    _ = tasks.sleep(2s)
    expect Fs.files.has("plan.json")
    replace_plan(contents)
  })
}

test "a drawing is printed if its file is replaced after the last change" {
  expect quit_after_replacing(draw_berth, saved_plan) == 1
  expect Fs.files["plan.json"] == saved_plan.bytes and Stdout.out.contains(`"name": "Berth 1"`)
}

test "a drawing is saved again if its file is deleted after the last change" {
  expect quit_after_replacing(draw_berth, none) == 0
  expect saved_names() == ["Berth 1"] and not is_printed()
}

test "if nothing was changed, quitting writes and prints nothing, though the file was replaced" {
  replace_plan(saved_plan)
  others: List<Text?> = [saved_plan.replace("Pocket", "Other"), none]
  other = each(others)
  expect quit_after_replacing("LK\t", other) == 0 and not is_printed()
  expect Fs.files.get("plan.json")?.utf8() == other
}

table Step | keys: Str | takes: Duration {
  draw     | "bLK\r\r" | 70ms
  undo     | "u"       | 70ms
  redo     | "U"       | 70ms
  look     | "\t+"     | 70ms
  wait     | ""        | 1s
  replace  | ""        | 70ms
  damage   | ""        | 70ms
  delete   | ""        | 70ms
}

type Steps = List<Step> where it.size <= 8

// Returns how many berths the steps add, or none if they never change the design.
fn berths_added(steps: [Step]) -> Int? {
  if not steps.has(:draw) { return none }
  var count = 0, undone = 0
  for step in steps {
    if step is :draw { (count, undone) = (count + 1, 0) }
    if step is :undo and count > 0 { (count, undone) = (count - 1, undone + 1) }
    if step is :redo and undone > 0 { (count, undone) = (count + 1, undone - 1) }
  }

  count
}

// Runs the program through the steps. Returns its exit code, and what someone else has left in the
// design's file.
fn act_out(steps: [Step], hangs_up: Bool) -> (u8, Text?) {
  var time = 0s
  for step in steps {
    time += step.takes
    if not step.keys.is_empty() { Stdin.after(time, step.keys) }
  }

  if hangs_up { Signals.after(time + 70ms, :hup) } else { Stdin.after(time + 70ms, "q") }
  tasks.all(() => main(), () => interfere(steps))
}

fn interfere(steps: [Step]) -> Text? {
  var theirs: Text? = none
  for step in steps {
    _ = tasks.sleep(step.takes)
    match step {
      :replace => theirs = saved_plan.replace("Pocket", "Other")
      :damage => theirs = "\{half"
      :delete => theirs = none
      else => continue
    }

    replace_plan(theirs)
  }

  theirs
}

test "whatever happens to its file, a drawing is kept or printed, and theirs is left alone" (
  steps: Steps,
  has_file: Bool,
  hangs_up: Bool,
) {
  run_as_written()
  (Terminal.columns, Terminal.rows) = (36, 6)  // A small screen is quick to draw.
  if has_file { replace_plan(saved_plan) }
  (code, theirs) = act_out(steps, hangs_up)
  if theirs is some(text) { expect Fs.files["plan.json"] == text.bytes }

  added = berths_added(steps)
  is_displaced = added is not none and theirs is not none
  expect is_printed() == is_displaced and (hangs_up or code == if is_displaced { 1 } else { 0 })
  if added is some(count) {
    kept = if is_displaced { Stdout.out.utf8_lossy() } else { io.read_text("plan.json") }
    expect kept.count(`"name": "Berth `) == count and kept.contains(`"Pocket"`) == has_file
  } else if theirs is none {
    expect Fs.files.has("plan.json") == (has_file and not steps.has(:delete))
  }
}
