# Dredge Cut Designer

This is a terminal program for estimating dredging work. You load a grid of harbor soundings, draw the floors of channels and berths on it, and give each of those **cuts** a depth and a slope. Mud won't stand as a wall, so the program spreads each cut's sloping sides and works out how much must come out. It also draws cross sections, and warns you if a cut would dig into the protected strip along a quay.

## Try it

These commands build the program and print the report for a made-up harbor. The first file is the survey, and the second is the design.

    stet build
    cp examples/harbor.json tmp/plan.json
    tmp/main examples/harbor.asc tmp/plan.json --report

The last one prints this:

    Area       Depth  Slope    Floor   Sides    Total     Dug  Spread
                   m              m³      m³       m³      m²       m
    Approach     9.0    1:4   32,395   8,667   41,062  15,150    28.0
    Berth 1     11.0    1:3   58,900  38,804   97,704  22,200    39.5
    Basin        8.5    1:3   15,833   1,717   17,550   6,675     8.8
    All areas                107,128  49,188  156,316  44,025    39.5

    Protected strips
      Berth 1 undercuts North quay: up to 5.167 m dug in the strip near E 402247.5 N 5712312.5.

    Unsurveyed, and not in the volumes
      Approach: runs off the edge of the survey
      Basin: 28 cells, 700 m²

    Grid read as depths: soundings from -2.5 to 16.0 m deep.

Each row gives the mud over a cut's floor and in its sides, the area that's dug, and the spread from its floor to its furthest dug cell. A slope of 1:3 runs 3 m across for each meter that it rises.

Leave out `--report` to open the design on the whole screen:

    tmp/main examples/harbor.asc tmp/plan.json

Press Tab to select Berth 1, and `<` three times to steepen its sides. The warning goes away. Press `q` to quit. The design is **saved after every change.**

## Draw your own

Give the program your survey, as an Esri ASCII grid of depths in meters, and the name of a new file for the design. Then draw with these keys.

| Keys | What they do |
|-|-|
| Arrows or `h j k l` | Move the cursor, by ten steps with Shift |
| `g` | Go to exact coordinates, even while drawing |
| `+` `-` `f` | Zoom in, zoom out, fit the survey |
| `c` `b` `p` | From the cursor, draw a channel's center line, a berth's outline or a quay to protect. Two corners make a rectangular berth |
| `x` `X` | Draw a cross section's line, which may bend, and hide the section |
| Space, Backspace, Tab, Enter, Esc | While drawing: add a point, remove it, pick up the next, finish, cancel |
| Tab | Select the next cut or quay |
| `e` `m` `d` | Edit its name and numbers, move its points, delete it |
| `[` `]` `<` `>` | Make it shallower, deeper, steeper or flatter |
| `t` `i` | Set the land height, set the least thickness |
| `u` `U` | Undo, redo |
| `r` `?` `q` | Report, help with the map's legend, quit |

Three settings are optional:
- The **land height** says how high unsurveyed ground may be. Set it if only the water was sounded.
- A cut's **allowance** says how far below its depth a dredger may dig. The cut made deeper by that much is its **limit**, and the further mud is **overdredge**.
- The **least thickness** leaves out mud that's too thin to be worth digging.

## What's proved, and what's only tested

The proofs cover the rules for adding up mud and keeping a design, in every calculation that finishes. **What goes into those rules, and what you see of them, is only tested.** That takes in reading the grid and its marker, turning drawn lines into floors and strips, placing the cells' centers, measuring distances, converting to square and cubic meters, the report and all of the screen.

**These are proved:**
- Each cut is worked out with its own floor, depth and slope. The floor is level, and the sides rise at that slope, to the millimeter, up to the highest of datum, the soundings and the land height.
- Where cuts overlap, the deepest governs, or the first drawn of equals. It gets the cell's mud, which is counted once. A cut's Floor, Sides, Dug and Spread come from just the cells that it governs.
- Ground that's deep enough never offsets digging elsewhere.
- Mud counts in full if it's the least thickness or more, and otherwise not at all. Raising the least thickness never adds required mud to a cut, or changes its count of unsurveyed cells.
- An unsurveyed cell adds no mud. It's counted once if a cut or a limit reaches its center, under the cut that governs there, or else the one with the deepest limit.
- Allowances play no part in the required mud. A cell's overdredge is the further mud down to the deepest limit, unless all the mud down to there is too thin. It goes to that limit's cut, in the right column.
- No check for a warning is skipped, and nothing that one finds is dropped. Every cut and limit is checked against every strip, and every cut for being too narrow. Until a land height is set, every strip is checked for unsurveyed ground.
- The screen is given the current design's figures or none. Keys, drawing and saving as you go never work out a whole estimate.
- Adding, replacing or deleting a cut or a quay leaves the rest of the design as it was. Undo and redo move one step and forget nothing.
- The program only writes a file to save a design that it has opened, and never with `--report`. When the screen closes on a changed design, its file is found to be as the program left it, or the design is saved, or else it's printed.

**These are only tested:**
- Each check gives the right answer, and a cut or a limit that runs off the survey is noticed. So **it isn't proved that every undercut is found.**
- Raising the land height changes no volume, and raising it or an allowance removes no undercut warning or unsurveyed cell.
- Required mud and overdredge add up to exactly the mud of the deepened cuts, and the overdredge's Maximum and Spread are right.
- The figures do come, keys and saves are quick, and a key acts on the right item.
- A save writes the right text, and leaves alone a file that can't be read or that someone else has changed.

As it runs, the program checks the ranges of the numbers that it's given, that outlines don't cross themselves, that names are visible and differ, and at each save that nobody else has changed the file.

## Finer points

### Reading the survey
Depths count down from chart datum. If your grid's values count upward, add `--elevations`. A cell is unsurveyed if it differs from the header's `NODATA_value` by no more than a hundred-thousandth of that marker's size. So -9999.9 matches -9999.9004, and 0 matches only 0. An undeclared marker such as -999 is read as a depth.

**Check the report's last line,** where an undeclared marker or an upside-down grid will show. A survey that's mostly above datum also gets a warning, but one that's mostly land can be upside down without it.

### How exact the figures are
Volumes are of mud in place, with no bulking. Each cell is taken as level and judged at its center, so the cells should be small beside the cuts. Any cut's Total, and its split between Floor and Sides, can be out by a row of cells along each edge.

The report lists a cut under "Rough figures" if its floor is under five cells wide, or it's a channel under five cells long. A cut that's narrower than a cell can be missed altogether. A berth's width is taken as its area divided by the greatest distance between two of its corners, so a narrow berth that bends can go unlisted.

A section is measured in at least 2,000 steps, and over the survey at least every tenth of a cell. Off the grid, a step can be a 2,000th of the distance across a large cut and its sides.

### Quays and unsurveyed land
A cut enters a strip only where it lies below the bed, or may do so over unsurveyed ground. So a floor over ground that's already deep enough isn't named.

Unsurveyed ground, on or off the grid, is taken to be no higher than the highest of datum, the soundings and the land height. That height is in meters above datum, from 0 to 12,000, and typing `none` clears it. It's saved as `land_height`. Until it's set, the report lists each quay whose strip isn't fully surveyed.

### Overdredge
The allowance is the last field of a cut's form, from 0 to 10 m, and is saved as `overdredge`. A file without one has 0. Depth plus allowance may not pass 12,000 m.

When any cut has an allowance, the report has a second table. The first table and the sidebar's "Mud to dig" still give just the required mud. Overdredge goes to the cut with the deepest limit, the first drawn of equals, even where another cut gets the required mud.

| Column | What it means |
|-|-|
| Beneath | Overdredge in a cell that has required mud from any cut. Many contracts only pay for this |
| Elsewhere | The rest of the overdredge |
| Maximum | The row's Total in the first table, plus Beneath and Elsewhere |
| Spread | How far from its floor a cut gets required mud or overdredge |

The screen gives overdredge apart, and the map marks it (`+` without color) where there's no required mud. A section draws it however thin it is, so it may look thicker than it is.

A quay feels all digging, paid or not. So lines that begin "With overdredge," name the limits that enter a strip or run off the survey, and count as "more" the unsurveyed cells that only limits reach. The sidebar's counts and a section's unsurveyed length take in the limits too.

### Mud that's too thin to dig
The least thickness runs from 0 to 1 m, to the millimeter, and is saved as `least_thickness`. A new design, or a file without one, has 0. The sidebar and the line after the report's first table give it only when it's above 0.

Ground with less mud than that, down to the cut that governs there, is treated as deep enough, in the report and on the screen. That leaves out the thin edge of a side, so Dug and Spread shrink. Overdredge is judged from the bed down to the deepest limit, and there's none if all of that is too thin. So a thin skin over a thick allowance goes with it, under Elsewhere.

It never hides a warning. A cut or a limit that enters a strip is named, and marked `!` on the map, however thin its mud is there.

### Saving
The design's folder has to exist, or the program stops with a message before the screen opens. If you've changed the design, its file is looked at again when the screen closes. One that has been deleted is saved again. One that holds something else is left alone, your design is printed, and the exit code is 1.

**You can still lose work** in three ways:
- A crash or a kill loses what hasn't been saved yet, which is normally the last quarter of a second.
- The screen can stand still while it measures a very long section, or waits for a slow disk. If the terminal is closed or SIGTERM comes then, keys that it hasn't yet acted on are lost. If it stands still for five seconds more, that counts as a kill.
- If saving fails and the terminal is then closed, there's no rescue file, and nowhere to print the design.

### The terminal, and speed
The screen is best at 80 by 24 or more, with 256 colors. With fewer colors, or `NO_COLOR`, it draws with characters.

Outlines of a thousand points are slow on millions of cells, where the figures can take many seconds. With any allowance they take about three times as long. The screen opens once the first figures are ready. After a change it says "Working out the figures…" and shows no volumes or warnings until they come, but keys, saves and the map don't wait.

## Working on the code

Run `stet prove --thorough` and then `stet test --thorough --scripts` to check a change. NOTES.md has the rules that must always hold.

| Files in src/ | What they hold |
|-|-|
| units, geometry, survey, ascii_grid, design | The inputs |
| pit, layout, volumes, overdredge, undercut, estimate | The calculations for a whole design |
| spot, section | What's dug at one spot, and along a line |
| quantities, report | The rounded amounts, and the report |
| project, estimator, design_file, main | Undo, background work, saving and the command line |
| app, sketch, form, setting, viewport, keys | What the user can do |
| view, plan, section_view, sidebar, status, dialogs, picture | The screen |
| fixtures, desk, reading, model (.tests) | The tests' harbors, a screen with no terminal, reading a report, and a plain model |

A module's tests are in the .tests file of the same name. The distances, volumes, warnings, sections and map of random harbors are compared with the model, which shares no calculation with the program. Those harbors have up to six cuts and four quays, with lines of up to six legs. Volumes are also compared with exact solids, and the search of a strip with looking at every cell.

Saving is tested with crashes, a failing or full disk, two writers at once, and files that are replaced or deleted. The scripts in test/ run four million cells through the built program, and stop it while it's working.
