# Dredge Cut Designer

Draw channels and berths over harbor soundings, and see how far their sloping sides spread and how much mud must come out.

## Running it

    stet build
    cp examples/harbor.json tmp/plan.json
    tmp/main examples/harbor.asc tmp/plan.json            # on the whole screen
    tmp/main examples/harbor.asc tmp/plan.json --report   # just prints the report

The first file is the survey: an Esri ASCII grid in meters, with depths counting down from chart datum. If its values count upward, add `--elevations`. Unsurveyed cells need the header's `NODATA_value`: an undeclared marker such as -999 is read as a depth. The second file is the design, which is made if it's missing and **saved after every change**. The example harbor is made up.

It's best in a terminal of 80 by 24 or more, with 256 colors. With fewer colors, or `NO_COLOR`, it draws with characters.

| Keys | What they do |
|-|-|
| Arrows or `h j k l` | Move the cursor, by ten steps with Shift |
| `g` | Go to exact coordinates, even while drawing |
| `+` `-` `f` | Zoom in, zoom out, fit the survey |
| `c` `b` `p` | From the cursor, draw a channel's center line, a berth's outline or a quay to protect. Two corners make a rectangular berth |
| `x` `X` | Draw a cross section's line, which may bend, and hide the section |
| Space, Backspace, Tab, Enter, Esc | While drawing: add a point, remove it, pick up the next, finish, cancel |
| Tab | Select the next cut or quay |
| `e` `m` `d` | Edit its name and numbers (a cut's last is its overdredge), move its points, delete it |
| `[` `]` `<` `>` | Make it shallower, deeper, steeper or flatter |
| `t` | Set the land height, or clear it with `none` |
| `i` | Set the least thickness of mud that's worth digging |
| `u` `U` | Undo, redo |
| `r` `?` `q` | Report, help with the map's legend, quit |

In the example, Berth 1 undercuts the north quay. Press Tab to select it and `<` three times to steepen its sides, and the warning goes away.

**If only the water was sounded, press `t` and give the land's height,** in meters above datum, from 0 to 12,000. Unsurveyed ground, on or off the grid, is taken to be no higher than datum, the highest sounding or that height, whichever is highest. It's saved as `land_height`, and never changes a volume. Until it's set, the report lists each quay whose strip isn't fully surveyed.

A slope of 1:3 runs 3 m across for each meter that it rises. Volumes are of mud in place, with no bulking. Each cell is taken as level and judged at its center, so the cells should be small beside the cuts. A cut whose floor is under five cells wide is listed under "Rough figures", as is a channel whose whole center line is under five cells long. One that's narrower than a cell can be missed altogether. For this, a berth's width is its area divided by the greatest distance between two of its corners. Even a wider cut's split between Floor and Sides can be out by a row of cells along each edge.

A section is measured in at least 2,000 steps, and over the survey at least every tenth of a cell, however long its line is. Off the grid, a step can be a 2,000th of the distance across a large cut and its sides.

Outlines of a thousand points are slow on millions of cells, where each change can take many seconds.

## Overdredge

No dredger digs exactly to a level, so each cut has an **allowance**, from 0 to 10 m. It's the last field of its form, and is saved as `overdredge`. A file without one has 0. Depth plus allowance may not pass 12,000 m.

| Term | What it means |
|-|-|
| Limit | The same cut made deeper by its allowance, with the same floor and slope |
| Required mud | The mud down to the cuts themselves, where it isn't too thin to dig. It's the report's first table and "Mud to dig", which no allowance changes |
| Overdredge | The further mud down to the deepest limit in each surveyed cell. It goes to that limit's cut, the first drawn of equals, even where another cut gets the required mud |
| Beneath | Overdredge in a cell that has required mud from any cut. Many contracts only pay for this |
| Elsewhere | The rest of the overdredge |
| Maximum | The row's Total in the first table, plus Beneath and Elsewhere |
| Spread | In the second table, how far from its floor a cut gets required mud or overdredge |

When any cut has an allowance, the report has a second table, and the screen gives the overdredge apart. The map marks it (`+` without color) where there's no required mud. A section draws it however thin it is, so it may look thicker than it is.

A quay feels all digging, paid or not. So lines that begin "With overdredge," name the limits that enter a strip or run off the survey, and count the unsurveyed cells that only limits reach. The sidebar's counts and a section's unsurveyed length take in the limits too.

With any allowance, working out the figures takes about three times as long.

## Mud that's too thin to dig

Soundings wobble by a few centimeters, and nobody sends a dredger for that. Press `i` to give the design a **least thickness**, from 0 to 1 m, to the millimeter. It's saved as `least_thickness`. A new design, or a file without one, has 0, and then all mud counts.

- Ground with less mud than that, from the bed down to the cut that governs there, is treated as already deep enough, in the report and on the screen. Mud of exactly that thickness, or more, counts in full. The thin outer edge of a side is left out too, so Dug and Spread shrink.
- Overdredge is tested in the same way, from the bed down to the deepest limit. If that's too thin, there's none. Otherwise, all of it that isn't required mud is overdredge. So a thin skin over a thick allowance goes with it, under Elsewhere.
- **It never hides a warning.** A cut or a limit that enters a protected strip is named, and marked `!` on the map, however thin its mud is there. Unsurveyed cells are counted as before.

When it's above 0, the sidebar gives it, and so does the line after the report's first table.

## How sure it is

**Proved,** for every calculation that finishes:

| What's proved | Where the proof stops |
|-|-|
| The estimate is made from every cut, with its own floor, depth and slope, and from every quay. | Turning a drawn line or outline into a floor or a strip is only tested. |
| At a given distance from its floor, a cut's depth is the floor's depth less that distance divided by the slope, to the millimeter. It's never deeper than the floor, or than it is nearer in. | Measuring that distance is only tested. |
| A floor counts at any depth, even above all the soundings. A side is carried up to the highest of datum, the highest sounding and the land height. So it never stops below any surveyed ground or that height, and that rule gives no level beyond the distance that's searched. | That the search finds a floor within that distance is part of measuring. |
| At a given distance from a floor, carrying a side higher keeps any level that it had, and adds none below where it used to stop. | That the land height then changes no volume, and that raising it removes no warning or unsurveyed cell, is only tested. |
| The cut that governs at a spot is as deep there as any other, and of equals it's the first. | |
| The total mud is the sum over the surveyed cells of the most that any one cut needs there, in full if that's the least thickness or more, and otherwise not at all. So an overlap counts once, and ground that's deep enough counts as nothing. | Placing the cells' centers, and turning the mud into cubic meters, are only tested. |
| Each cut gets the floor mud, side mud, dug cells and unsurveyed cells of just the cells that it governs. Its spread is to the furthest of those that's dug. | The same. |
| With the same cuts on the same survey, raising the least thickness adds no floor mud or side mud to any cut, and leaves its unsurveyed cells as they were. | Turning the mud into cubic meters is only tested. So is leaving thin mud out of the map, the line under it and a section. |
| Each unsurveyed cell whose center a cut reaches is counted once, and adds no mud. | Noticing that a cut runs off the grid is only tested. |
| Every cut is checked against every strip, and the least thickness plays no part in that. Just the pairs where the check finds digging or unsurveyed ground are in the estimate, each with what the check found. | The check itself is only tested. |
| If any cut has an allowance, each has a limit with its floor and slope, deeper by its allowance and carried as high. At a given distance from the floor, deepening keeps any level and lowers it by just as much. | Measuring that distance is only tested. So is that raising an allowance removes no warning or unsurveyed cell. |
| The total overdredge is the sum over the surveyed cells of how much more the limits need there than the cuts do, if they need more. Either need counts as nothing if it's under the least thickness. The required mud is worked out from the cuts alone. | That the two add up to exactly the mud of the deepened cuts also rests on measuring, so it's only tested. So is turning them into the table's figures. |
| Each cut gets the overdredge of just the cells where its limit governs: Beneath if any cut has required mud there, and otherwise Elsewhere. An unsurveyed cell whose center only limits reach is counted once, under the one that governs. | Placing the cells' centers, and the second table's Spread, are only tested. |
| The limit of every cut that has an allowance is checked against every strip, just as a cut is. | The check itself, and noticing that a limit runs off the grid, are only tested. |
| Every cut is checked for being too narrow, and while no land height is set, every strip is checked for unsurveyed ground. | Those two checks are only tested. |
| After any change, undo or redo, the estimate is that of the current design, on the same survey. | Showing it, on the screen and in the report, is only tested. |
| Adding, replacing or deleting an item leaves the others, the land height and the least thickness as they were. Undo and redo move one step and forget nothing, and a change only drops what was undone. | Which item a key acts on is only tested. |
| The program only writes a file by saving a design, and never with `--report` or before the design's file has been opened. When the screen closes, the design is saved, or else printed. | Refusing to open a file that can't be read, what's written, and leaving someone else's save alone are only tested. A crash or a kill can lose what hasn't been saved yet, which is normally the last quarter of a second. A design that's printed to a terminal that has closed is lost. |

**Only tested:**
- Distances, total mud, overdredge, unsurveyed cells, undercuts, unsurveyed strips, narrow cuts, running off the grid, cross sections and the map are compared with a plain model, src/model.tests, which shares no calculation with the program. Its random harbors have up to six cuts and four quays, lines of up to six legs, land, land heights, allowances, least thicknesses, gaps and grids that aren't square.
- A warning's depth is tested from both sides: no spot in the strip is dug deeper, and some spot is dug about that deep. The search of a strip is also compared with looking at every cell, and volumes with exact solids.
- Giving the land's height names every cut that sounding the land would. Sections of up to 20,000 km are compared with a slot of known size.
- Reading grids, the report, the forms, the keys and the rest of the screen have examples and generated tests. A script runs four million cells through the built program.
- Saving is tested with crashes, a failing or full disk and two writers at once.

**Checked as it runs:** the ranges of all numbers that are read or typed, that outlines don't cross themselves, that names are visible and differ, and that the design's file hasn't been changed by someone else.

## The code

| Files in src/ | What they hold |
|-|-|
| units, geometry, survey, ascii_grid, design | The inputs |
| pit, volumes, overdredge, undercut, section, estimate, report | The calculations |
| project, design_file | Undo and saving |
| app, sketch, form, viewport, keys | What the user can do |
| view, plan, section_view, sidebar, status, dialogs, picture | The screen |
