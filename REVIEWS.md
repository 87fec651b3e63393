# Reviews

## 2027-01-08, a second look (267b88f)

I found two more bugs, one in saving and one in reading a grid. The code hasn't changed since the review below, so its bug and its questions still stand. Berth B is the ticket's: (50, 50) to (150, 100), 10 m deep at 1:3, on 100 by 100 cells of 2 m from E 0 N 0.

### Bug 1: closing the terminal while the figures are being worked out loses changes without a word

**Input.** Take 2,000 by 2,000 cells of 0.5 m from E 0 N 0, all 6 m deep. The design has one berth, a circle of 1,000 points with a radius of 400 m around (500, 500), 10 m deep at 1:3 with an allowance of 0.5. Press `b`, `L`, `K`, Enter and Enter to draw another berth. The screen stands still. Two seconds later, close the terminal, with or without pressing `q` first, or send SIGTERM.

Plain rectangles do it too. On the same grid, have 30 berths from (50 + 30i, 450) to (70 + 30i, 490), with the same depth, slope and allowance, whose report takes under a second. Hold `]` for 20 repeats, press `q`, and close the terminal two seconds later.

**Right answer.** The file has the new berth, or in the second case a first berth that's 12.0 m deep, as it does if you press `q` and wait some 20 s. README.md says that the design is "saved after every change", and calls it proved that "when the screen closes, any changes that haven't been saved are saved, or else the design is printed". This is none of its three ways to lose work, unless SIGTERM counts as a kill, which "normally" loses a quarter of a second. Rule 7 says that a drawing is never silently lost.

**What it did.** It ran on for 5 s after the signal and then died, with nothing saved or printed. The new berth is in no file. In the second case the file has 10.1, so 19 of the 20 changes are gone.

### Bug 2: a declared marker is read as a depth if the cells give it with more digits

**Input.** A grid has `NODATA_value -9999.9`, and its unsurveyed cells say `-9999.9004`, which is that marker held as a 32-bit float and printed to four places.
- With the bed 8 m deep, leave the 100 cells from (90, 60) to (110, 80) unsurveyed, and report on B.
- With the bed at -8 and `--elevations`, leave all that's north of N 100 unsurveyed. Add a quay Q from (50, 112) to (150, 112) with a strip of 10 m.

**Right answer.** Either the grid is refused, as it is when a marker of -3.4028234663852886e+38 is given as -3.402823e+38, or the answers are those for cells that say `-9999.9`. The first then has Total 11,076 and 100 unsurveyed cells. The second has "B may undercut Q" and 1,108 unsurveyed cells. The marker is declared, as README.md asks. NOTES.md says that a grid's values are rounded to the millimeter, and so rounded these are exactly the marker. Rule 5 says that unsurveyed cells never add to a volume or pass as safe.

**What it did.** The first has Total 4,015,036 and no unsurveyed cells. The second says "No cut enters one." under Protected strips and "None." under Unsurveyed, with no warning of any kind. Markers of -999.9 and -99.99 inflate the first Total in the same way.

### For the owner to decide

1. **A Total can be 10% or more too high with no "Rough figures".** On a bed 9.5 m deep in 5 m cells whose centers are on multiples of 5 m, B has Total 2,888, against 2,614 on 0.25 m cells. A channel from (50, 200) to (250, 200), 30 m wide with the same depth and slope, has 3,588 against 3,174, so 13% high. Cells on both edges count as floor, and round coordinates on such a grid will often put them there. README.md only warns that a wide cut's *split* between Floor and Sides can be out. Should such cuts be named, or README.md say that the Total can be out too?
2. **The upside-down warning is backwards if most of the grid is land.** Take elevations of 3 north of N 90, and -8 south of it, with B moved 30 m south. Without `--elevations`, Total is 231,315 and there's no such warning. With it, Total is the right 20,017, and the report says "Check whether it needs --elevations". Should the report always say which way it read the grid?
3. **A floor inside a strip isn't named if the bed is already deep enough.** With a quay along B's north edge and a strip of 10 m, a bed 9.999 m deep gives a warning, and one 10 m deep gives "No cut enters one." A test asks for this, but rule 4 names a cut even if "it gets no mud", and NOTES.md has no line for it. Should it be named, or the rule reworded?

### What I tried

- **Figures that the last review didn't compare:** 60 random harbors of overlapping berths, with gaps, allowances, least thicknesses and land heights, against a model written for this review. Both tables' Spread, the three measures of a bent section, and the line under the map at 240 spots all agreed.
- **Stopping:** SIGTERM, SIGINT, SIGQUIT and SIGHUP while "Not saved" is shown, which all print the design; Ctrl-C and `q` behind a queue of slow changes, which both save them all; Ctrl-Z, Ctrl-S, Ctrl-D and Ctrl-\, which do no harm.
- **Files:** grids in UTF-16, with bare CRs, decimal commas, tabs, exponents, `dx` and `dy`, escape codes or all values on one line, and markers of 0 and `nan`. Designs with a key given twice, nulls, deep nesting, escape codes, a byte-order mark or a file name of 255 bytes. Each was read correctly or refused. A save keeps the file's permissions, but I couldn't try one that they forbid.
- **Size:** 49 million cells took 3.4 s and about 700 MB. With a section 10 km long over a channel of 100 legs, each move of the cursor takes 0.2 s, against 0.01 s without it.

## 2027-01-08, after the least thickness (98c93d5)

I found one bug, in saving, and none in the figures.

### Bug: a drawing is lost without a word if its file is replaced after the last change

**Input.** Run `tmp/main examples/harbor.asc tmp/new.json`, where new.json is missing. Press `b`, `L`, `K`, Enter and Enter to draw a berth, and wait a second for it to be saved. In another terminal, run `cp examples/harbor.json tmp/new.json`, as a colleague's copy or a checkout would. Then press `q`, with no further change.

**Right answer.** The other file is left alone, and the drawing is printed at exit. NOTES.md says: "If the design's file was changed by someone else, it isn't overwritten. The screen says "Not saved", and the design is printed at exit." Rule 7 says that a drawing is never silently lost, and README.md called it proved that "when the screen closes, the design is saved, or else printed".

**What it did.** It never said "Not saved", printed nothing and exited with 0. The berth is in no file. The same happens if the file is deleted instead. With one more change before `q`, such as `]`, it does say "Not saved", print the design and exit with 1.

### For the owner to decide

README.md or NOTES.md names each of these gaps, so none is counted as a bug, but each could hurt a user.

1. **A narrow berth that bends isn't called rough.** On a bed 9.5 m deep in 5 m cells from E 0 N 0, draw a U around a pier, 10 m deep at 1:1: (103, 100), (172, 100), (172, 350), (158, 350), (158, 114), (117, 114), (117, 350), (103, 350). It's 14 m wide all the way, under three cells. Its Total is 2,838 m³ with no warning, against 3,926 on 0.25 m cells, so 28% low. The same U drawn as a channel is listed under "Rough figures". This follows README.md's width for a berth, but not the plain sense of rule 11. Should bent berths be named too?
2. **An undeclared marker other than ±9999 is read as a depth.** With the ticket's berth B on a bed 8 m deep, fill 300 cells of its floor with 999. Total falls from 11,876 to 9,476, and the report says "None." under Unsurveyed. With -999 it's 1,220,276. Should a sounding that far from the rest get a warning?
3. **There's no rescue file.** With the design's file in a folder that's missing, the screen says "Not saved", and closing the terminal then loses the drawing. The warning only comes after the first change. Should such a path be refused at the start?
4. **Thin mud still raises an undercut warning,** which is the open question in NOTES.md. On a bed 9.95 m deep at 0.1, B has Total 0, and a quay beside it gets "up to 0.05 m dug in the strip". It errs on the safe side.

### What I tried

- **Figures:** thousands of random harbors through `--report`, against a model written for this review. They had ties, allowances, least thicknesses, gaps, bent channels, edges on cells' centers and large coordinates. Every Floor, Sides, Dug, Beneath, Elsewhere and count of unsurveyed cells agreed. No sampled spot in a strip was dug deeper than its warning said, or reached without one.
- **The screen,** in a real terminal: the ticket's cases 1 and 3, odd text at `i`, pasting, typing ahead, wide names, every sidebar notice at once at 80 by 24, sections of 0 m and 141,000 km, and sizes down to 1 by 1. After each of 14 runs of 450 random keys, "Mud to dig" agreed with `--report` on the saved file.
- **Files:** designs that are empty, cut short, doubled, misspelled or another program's; a doubled grid, CRLF and pipes; a design behind a link or a dangling link; two sessions on one file; Ctrl-C, and a terminal closed just after a change.
- **Size:** four million cells with 100 berths, a channel of 100 legs, a quay of 300 legs, a strip of 100,000 km and a slope of 1:1000. The slowest took about 5 s.
