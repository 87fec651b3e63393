# Dredge Cut Designer

Draw channels and berths over harbor soundings, and see how far their sloping sides spread and how much mud must come out.

## Running it

    stet build
    cp examples/harbor.json tmp/plan.json
    tmp/main examples/harbor.asc tmp/plan.json            # on the whole screen
    tmp/main examples/harbor.asc tmp/plan.json --report   # just prints the report

The first file is the survey: an Esri ASCII grid in meters, with depths counting down from chart datum. If its values count upward, add `--elevations`. A cell is unsurveyed if its value differs from the header's `NODATA_value` by no more than a hundred-thousandth of that marker's size. So -9999.9 matches -9999.9004, and 0 matches only 0. An undeclared marker such as -999 is read as a depth.

**Check the report's last line,** which says what was read, as in "Grid read as depths: soundings from -8.0 to 3.0 m deep." An undeclared marker shows there, and so does a grid that's upside down. A survey that's mostly above datum also gets a warning, but one that's mostly land can be upside down without it.

The second file is the design, which is made if it's missing and **saved after every change**. Its folder has to exist, or the program stops with a message before the screen opens. The example harbor is made up.

If you've changed the design, its file is looked at again when the screen closes. One that has been deleted is saved again. One that holds something else is left alone, your design is printed, and the exit code is 1.

It's best in a terminal of 80 by 24 or more, with 256 colors. With fewer colors, or `NO_COLOR`, it draws with characters.

| Keys | What they do |
|-|-|
| Arrows or `h j k l` | Move the cursor, by ten steps with Shift |
| `g` | Go to exact coordinates, even while drawing |
| `+` `-` `f` | Zoom in, zoom out, fit the survey |
| `c` `b` `p` | From the cursor, draw a channel's center line, a berth's outline or a quay to protect. Two corners make a rectangular berth |
| `x` `X` | Draw a cross section's line, which may bend, and hide the section |
| Space, Backspace, Tab, Enter, Esc | While drawing: add a point, remove it, pick up the next, finish, cancel |
| Tab | Select the next cut or quay |
| `e` `m` `d` | Edit its name and numbers (a cut's last is its overdredge), move its points, delete it |
| `[` `]` `<` `>` | Make it shallower, deeper, steeper or flatter |
| `t` | Set the land height, or clear it with `none` |
| `i` | Set the least thickness of mud that's worth digging |
| `u` `U` | Undo, redo |
| `r` `?` `q` | Report, help with the map's legend, quit |

In the example, Berth 1 undercuts the north quay. Press Tab to select it and `<` three times to steepen its sides, and the warning goes away.

**If only the water was sounded, press `t` and give the land's height,** in meters above datum, from 0 to 12,000. Unsurveyed ground, on or off the grid, is taken to be no higher than datum, the highest sounding or that height, whichever is highest. It's saved as `land_height`, and never changes a volume. Until it's set, the report lists each quay whose strip isn't fully surveyed.

A slope of 1:3 runs 3 m across for each meter that it rises. Volumes are of mud in place, with no bulking. Each cell is taken as level and judged at its center, so the cells should be small beside the cuts. A cut whose floor is under five cells wide is listed under "Rough figures", as is a channel whose whole center line is under five cells long. One that's narrower than a cell can be missed altogether. For this, a berth's width is its area divided by the greatest distance between two of its corners, so a narrow berth that bends can go unlisted. Any cut's Total, and its split between Floor and Sides, can be out by a row of cells along each edge.

A cut enters a protected strip only where it lies below the bed, or may do so over unsurveyed ground. So a floor over ground that's already deep enough isn't named.

A section is measured in at least 2,000 steps, and over the survey at least every tenth of a cell, however long its line is. Off the grid, a step can be a 2,000th of the distance across a large cut and its sides.

Outlines of a thousand points are slow on millions of cells, where the figures can take many seconds. The screen opens once the first ones are ready. After that, keys and saves don't wait for them. Until a change has its figures, the screen says "Working out the figures…" and shows no volumes or warnings, while the map follows each key.

## Overdredge

No dredger digs exactly to a level, so each cut has an **allowance**, from 0 to 10 m. It's the last field of its form, and is saved as `overdredge`. A file without one has 0. Depth plus allowance may not pass 12,000 m.

| Term | What it means |
|-|-|
| Limit | The same cut made deeper by its allowance, with the same floor and slope |
| Required mud | The mud down to the cuts themselves, where it isn't too thin to dig. It's the report's first table and "Mud to dig", which no allowance changes |
| Overdredge | The further mud down to the deepest limit in each surveyed cell. It goes to that limit's cut, the first drawn of equals, even where another cut gets the required mud |
| Beneath | Overdredge in a cell that has required mud from any cut. Many contracts only pay for this |
| Elsewhere | The rest of the overdredge |
| Maximum | The row's Total in the first table, plus Beneath and Elsewhere |
| Spread | In the second table, how far from its floor a cut gets required mud or overdredge |

When any cut has an allowance, the report has a second table, and the screen gives the overdredge apart. The map marks it (`+` without color) where there's no required mud. A section draws it however thin it is, so it may look thicker than it is.

A quay feels all digging, paid or not. So lines that begin "With overdredge," name the limits that enter a strip or run off the survey, and count the unsurveyed cells that only limits reach. The sidebar's counts and a section's unsurveyed length take in the limits too.

With any allowance, working out the figures takes about three times as long.

## Mud that's too thin to dig

Soundings wobble by a few centimeters, and nobody sends a dredger for that. Press `i` to give the design a **least thickness**, from 0 to 1 m, to the millimeter. It's saved as `least_thickness`. A new design, or a file without one, has 0, and then all mud counts.

- Ground with less mud than that, from the bed down to the cut that governs there, is treated as already deep enough, in the report and on the screen. Mud of exactly that thickness, or more, counts in full. The thin outer edge of a side is left out too, so Dug and Spread shrink.
- Overdredge is tested in the same way, from the bed down to the deepest limit. If that's too thin, there's none. Otherwise, all of it that isn't required mud is overdredge. So a thin skin over a thick allowance goes with it, under Elsewhere.
- **It never hides a warning.** A cut or a limit that enters a protected strip is named, and marked `!` on the map, however thin its mud is there. Unsurveyed cells are counted as before.

When it's above 0, the sidebar gives it, and so does the line after the report's first table.

## How sure it is

The proofs cover the rules for adding up mud, in every calculation that finishes. They don't cover the geometry that those rules start from, or the figures as you see them. **So all through the list below, these are only tested:**
- reading the grid, including which cells match its marker
- turning a drawn line into a floor or a strip, placing the cells' centers, and measuring distances
- turning the cells and their mud into square and cubic meters
- the report and the screen, including the map, the line under it and sections

**Proved about slopes:**
- Every cut is worked out with its own floor, depth and slope.
- A floor is level, and counts even if it's above all the soundings. A side rises from it at the cut's slope, to the millimeter, and never dips again.
- A side goes up to the highest of datum, the highest sounding and the land height.
- Raising the land height only carries a side further up, and leaves the rest of it as it was. That the volumes then stay the same, and that no warning or unsurveyed cell goes away, is only tested.

**Proved about required mud:**
- Where cuts overlap, the deepest governs, or the first drawn of equals. It gets the cell's mud, which is counted once.
- Ground that's deep enough counts as nothing, so it never offsets digging elsewhere.
- A cell's mud counts in full if it's the least thickness or more, and otherwise not at all. Raising the least thickness never adds required mud to a cut, or changes its count of unsurveyed cells.
- A cut's Floor, Sides and Dug come from just the cells that it governs. Its Spread is to the furthest of those that's dug.
- Each unsurveyed cell whose center a cut reaches is counted once, under the cut that governs there, and adds no mud.

**Proved about overdredge:**
- A limit has its cut's floor and slope, and is deeper by the allowance. Allowances play no part in the required mud.
- A cell's overdredge is the mud down to the deepest limit, less the required mud. There's none if all the mud down to that limit is under the least thickness. That the two add up to exactly the mud of the deepened cuts is only tested.
- It goes to that limit's cut, as Beneath if the cell has required mud, and otherwise as Elsewhere. The second table's Maximum and Spread are only tested.
- Each unsurveyed cell whose center only limits reach is counted once, under the deepest limit's cut.

**Proved about warnings:** no check is skipped. **Whether each check gives the right answer is only tested,** so it isn't proved that every undercut is found.
- Every cut is checked against every quay's strip, whatever the least thickness. So is the limit of every cut that has an allowance. Whatever a check finds is kept, under the right cut and quay.
- Every cut is checked for being too narrow. While no land height is set, every strip is checked for unsurveyed ground.

Noticing that a cut or a limit runs off the survey is only tested. So is that raising an allowance removes no warning or unsurveyed cell.

**Proved about editing and saving:**
- After any change, undo or redo, the screen is given the current design's figures or none, and never another design's. That they do come is only tested.
- Handling a key, drawing the screen and saving as you go never work out a whole estimate. That they're quick is only tested.
- Adding, replacing or deleting a cut or a quay leaves the others, the land height and the least thickness as they were. Which one a key acts on is only tested.
- Undo and redo move one step and forget nothing. A new change only drops what was undone.
- The program only writes a file to save a design, and never with `--report` or before it has opened the design's file. What it writes is only tested, as is leaving alone a file that it can't read or that someone else has changed.
- When the screen closes on a design that you've changed, its file is found to be as the program left it, or the design is saved, or else it's printed.

**You can still lose work** in three ways:
- A crash or a kill loses what hasn't been saved yet, which is normally the last quarter of a second.
- The screen can stand still while it measures a very long section, or waits for a slow disk. If the terminal is closed or SIGTERM comes then, keys that it hasn't yet acted on are lost. If it stands still for five seconds more, that counts as a kill.
- If saving fails and the terminal is then closed, there's nowhere to print the design.

**How it's tested:**
- Distances, total mud, overdredge, unsurveyed cells, undercuts, unsurveyed strips, narrow cuts, running off the grid, cross sections and the map are compared with a plain model, src/model.tests, which shares no calculation with the program. Its random harbors have up to six cuts and four quays, lines of up to six legs, land, land heights, allowances, least thicknesses, gaps and grids that aren't square.
- A warning's depth is tested from both sides: no spot in the strip is dug deeper, and some spot is dug about that deep. The search of a strip is also compared with looking at every cell, and volumes with exact solids.
- Giving the land's height names every cut that sounding the land would. Sections of up to 20,000 km are compared with a slot of known size.
- Reading grids, the report, the forms, the keys and the rest of the screen have examples and generated tests. A script runs four million cells through the built program.
- Saving is tested with crashes, a failing or full disk, two writers at once, and random sessions whose file is replaced or deleted. A script closes the terminal, or sends SIGTERM, while the figures for four million cells are being worked out.

**Checked as it runs:** the ranges of all numbers that are read or typed, that outlines don't cross themselves, that names are visible and differ, and, at each save, that the design's file hasn't been changed by someone else.

## The code

| Files in src/ | What they hold |
|-|-|
| units, geometry, survey, ascii_grid, design | The inputs |
| pit, layout, volumes, overdredge, undercut, section, estimate, report | The calculations |
| project, estimator, design_file | Undo, working out the figures in the background, and saving |
| app, sketch, form, viewport, keys | What the user can do |
| view, plan, section_view, sidebar, status, dialogs, picture | The screen |
