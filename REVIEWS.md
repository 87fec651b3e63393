# Reviews

## 2027-01-08, after the least thickness (98c93d5)

I found one bug, in saving, and none in the figures.

### Bug: a drawing is lost without a word if its file is replaced after the last change

**Input.** Run `tmp/main examples/harbor.asc tmp/new.json`, where new.json is missing. Press `b`, `L`, `K`, Enter and Enter to draw a berth, and wait a second for it to be saved. In another terminal, run `cp examples/harbor.json tmp/new.json`, as a colleague's copy or a checkout would. Then press `q`, with no further change.

**Right answer.** The other file is left alone, and the drawing is printed at exit. NOTES.md says: "If the design's file was changed by someone else, it isn't overwritten. The screen says "Not saved", and the design is printed at exit." Rule 7 says that a drawing is never silently lost, and README.md called it proved that "when the screen closes, the design is saved, or else printed".

**What it did.** It never said "Not saved", printed nothing and exited with 0. The berth is in no file. The same happens if the file is deleted instead. With one more change before `q`, such as `]`, it does say "Not saved", print the design and exit with 1.

### For the owner to decide

README.md or NOTES.md names each of these gaps, so none is counted as a bug, but each could hurt a user.

1. **A narrow berth that bends isn't called rough.** On a bed 9.5 m deep in 5 m cells from E 0 N 0, draw a U around a pier, 10 m deep at 1:1: (103, 100), (172, 100), (172, 350), (158, 350), (158, 114), (117, 114), (117, 350), (103, 350). It's 14 m wide all the way, under three cells. Its Total is 2,838 m³ with no warning, against 3,926 on 0.25 m cells, so 28% low. The same U drawn as a channel is listed under "Rough figures". This follows README.md's width for a berth, but not the plain sense of rule 11. Should bent berths be named too?
2. **An undeclared marker other than ±9999 is read as a depth.** With the ticket's berth B on a bed 8 m deep, fill 300 cells of its floor with 999. Total falls from 11,876 to 9,476, and the report says "None." under Unsurveyed. With -999 it's 1,220,276. Should a sounding that far from the rest get a warning?
3. **There's no rescue file.** With the design's file in a folder that's missing, the screen says "Not saved", and closing the terminal then loses the drawing. The warning only comes after the first change. Should such a path be refused at the start?
4. **Thin mud still raises an undercut warning,** which is the open question in NOTES.md. On a bed 9.95 m deep at 0.1, B has Total 0, and a quay beside it gets "up to 0.05 m dug in the strip". It errs on the safe side.

### What I tried

- **Figures:** thousands of random harbors through `--report`, against a model written for this review. They had ties, allowances, least thicknesses, gaps, bent channels, edges on cells' centers and large coordinates. Every Floor, Sides, Dug, Beneath, Elsewhere and count of unsurveyed cells agreed. No sampled spot in a strip was dug deeper than its warning said, or reached without one.
- **The screen,** in a real terminal: the ticket's cases 1 and 3, odd text at `i`, pasting, typing ahead, wide names, every sidebar notice at once at 80 by 24, sections of 0 m and 141,000 km, and sizes down to 1 by 1. After each of 14 runs of 450 random keys, "Mud to dig" agreed with `--report` on the saved file.
- **Files:** designs that are empty, cut short, doubled, misspelled or another program's; a doubled grid, CRLF and pipes; a design behind a link or a dangling link; two sessions on one file; Ctrl-C, and a terminal closed just after a change.
- **Size:** four million cells with 100 berths, a channel of 100 legs, a quay of 300 legs, a strip of 100,000 km and a slope of 1:1000. The slowest took about 5 s.
