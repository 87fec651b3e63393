# Dredge Cut Designer

Draw channels and berths over harbor soundings, and see how far their sloping sides spread and how much mud must come out.

## Running it

    stet build
    cp examples/harbor.json tmp/plan.json
    tmp/main examples/harbor.asc tmp/plan.json            # on the whole screen
    tmp/main examples/harbor.asc tmp/plan.json --report   # just prints the report

The first file is the survey: an Esri ASCII grid in meters, with depths counting down from chart datum. If its values count upward, add `--elevations`. The second is the design, which is made if it's missing and **saved after every change**. The example harbor is made up.

It's best in a terminal of 80 by 24 or more, with 256 colors. With fewer colors, or `NO_COLOR`, it draws with characters.

| Keys | What they do |
|-|-|
| Arrows or `h j k l` | Move the cursor, by ten steps with Shift |
| `g` | Go to exact coordinates, even while drawing |
| `+` `-` `f` | Zoom in, zoom out, fit the survey |
| `c` `b` `p` | From the cursor, draw a channel's center line, a berth's outline or a quay to protect. Two corners make a rectangular berth |
| `x` `X` | Draw a cross section's line, which may bend, and hide the section |
| Space, Backspace, Tab, Enter, Esc | While drawing: add a point, remove it, pick up the next, finish, cancel |
| Tab | Select the next cut or quay |
| `e` `m` `d` | Edit its name and numbers, move its points, delete it |
| `[` `]` `<` `>` | Make it shallower, deeper, steeper or flatter |
| `u` `U` | Undo, redo |
| `r` `?` `q` | Report, help with the map's legend, quit |

In the example, Berth 1 undercuts the north quay. Press Tab to select it and `<` three times to steepen its sides, and the warning goes away.

A slope of 1:3 runs 3 m across for each meter that it rises. Volumes are of mud in place, with no bulking or overdredge. Each cell is taken as level and judged at its center, so the cells should be small beside the cuts: a floor that's narrower than a cell can be missed.

## How sure it is

**Proved,** for every calculation that finishes:
- At a given distance from its floor, a cut's depth is the floor's depth less that distance divided by the slope, to the millimeter. It's never deeper than the floor, or than it is nearer in.
- The cut that governs at a spot is as deep there as any other.
- The total mud, before it's turned into cubic meters, is the sum over the surveyed cells of the most that any one cut needs there. So an overlap counts once, and ground that's deep enough counts as nothing.
- Each unsurveyed cell whose center a cut reaches is counted once, and adds no mud.
- Every cut is checked against every strip, and each pair that the check doesn't clear is listed. The check itself is only tested.
- After any change, undo or redo, the estimate is that of the current design.

**Only tested:** measuring distances and placing cells, the check for digging in a strip (against a close search of random harbors), each cut's share of the total, the conversion to cubic meters (against exact solids and a plain model), cross sections, reading grids, the report and the screen. Saving is tested with crashes, a full disk and two writers at once.

**Checked as it runs:** the ranges of all numbers that are read or typed, that outlines don't cross themselves, and that names differ.

## The code

| Files in src/ | What they hold |
|-|-|
| units, geometry, survey, ascii_grid, design | The inputs |
| pit, volumes, undercut, section, estimate, report | The calculations |
| project, design_file | Undo and saving |
| app, sketch, form, viewport, keys | What the user can do |
| view, plan, section_view, sidebar, status, dialogs, picture | The screen |
