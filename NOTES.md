# Notes

## Open questions about the spec
None.

## Rules that must always hold
1. Where cuts overlap, the one that's deepest at that spot governs, and the mud is counted only once.
2. Ground that is already deep enough never offsets digging elsewhere.
3. A cut is level on its floor, and its sides rise from the floor's edge at its slope, never as a wall. Over unsurveyed ground, on or off the grid, they're carried up to the highest of datum, the highest sounding and the land height.
4. Any cut or limit that enters a protected strip is named, even if a deeper cut governs there, or its mud is too thin to dig. It enters only where it lies below the bed, or may do so over unsurveyed ground. A strip with such ground never passes in silence: the report gives the height that it assumed, or says that none is set.
5. Unsurveyed cells, which include all that match the marker to a hundred-thousandth of its size, are reported separately and never add to a volume. Those that a cut or its limit reaches never pass as safe.
6. The figures on the screen are never those of another design than the one on the screen.
7. A drawing is never silently lost, and a change reaches the file without waiting for any figures. Someone else's file, or one that can't be read, is never overwritten.
8. The land height never changes a volume, and raising it never removes an undercut warning or an unsurveyed cell.
9. An allowance never changes a required volume, and raising one never removes a warning or lowers the total of unsurveyed cells. Required mud plus overdredge, over all areas and before rounding, is exactly the mud of the same design with every cut deepened by its allowance.
10. At 80 by 24, the sidebar's notices never hide the selected cut's numbers, or that there's an undercut, and none of a section's figures is cut off.
11. Cells are judged at their centers, and each cut whose floor is under five cells wide is named, as is a channel whose whole center line is under five cells long. A berth's width is its area over its greatest span, so a narrow one that bends can be missed. Undercuts don't depend on the centers.
12. At a least thickness of 0 all mud counts, and raising it never adds required mud to any cut.

## Other rules

### The grid
- A grid with no `NODATA_value` uses -9999, with the same tolerance. `nan` always means unsurveyed. A grid is refused if it holds exactly -9999 or 9999 and that doesn't match its marker.
- A grid whose cells are under 1 cm is refused, as it's probably in degrees.
- Depths and coordinates are kept to the millimeter, and a grid's values are rounded to it. Depths run to ±12,000 m, coordinates to ±100,000 km, and slopes from 1:0.01 to 1:1000.

### Cuts and quays
- A channel has square ends and round bends. Only the outside of a bend is rounded, so one that's near an end doesn't bulge past it. Slopes rise from the ends too, and fan out around corners.
- A berth's outline may not cross or touch itself.
- A slope goes on past where it first meets the bed. If the ground beyond a hollow or open water rises back above it, that ground is dug and can raise a warning.
- A protected strip is all the ground within a given distance of a quay's face, on both sides and around its ends, at any depth.
- A slope that ends exactly at a strip's edge doesn't enter it, and a strip that ends exactly at the edge of the surveyed ground is fully surveyed. In a cell that's only partly in a strip, just that part counts.
- A name needs a character that shows by itself, so not just spaces, invisible characters or accents with no letter. A file with such a name is refused. No two cuts or quays share a name, whatever the letter case.

### The report
- An area, in "volumes by area", is one cut. Each cut's Floor, Sides, Beneath and Elsewhere are rounded to whole cubic meters, and the totals add those.
- A limit gets its own line for each strip that it enters, even if its cut has one. It's only said to run off the survey if its cut doesn't.
- A warning's place is the middle of its cell.
- Ground off the grid is unsurveyed. A cut that could reach it is listed, but no cells are counted there.
- Unsurveyed ground under a floor is reported at any depth, even if the floor is above datum and every sounding. Raising the land height can move such a cell from that floor's line to that of a side that now passes under it.
- The warning for a grid that's mostly above datum comes just before the last line. It says to check whether the grid needs `--elevations`, or with that option, whether to leave it out.
- The last line's depths count down even with `--elevations`. With no surveyed cell, it says "no soundings."

### The screen
- In the sidebar, a cut and a quay are one warning. It's the cut's own if there is one, even where the cut "may undercut" and its limit "undercuts".
- When any cut has an allowance, the sidebar gives each cut's.
- A sidebar that's short of rows lists fewer warnings. If it gives the least thickness, it also drops the line above its list to leave a row for them.
- Where they need the room, the sidebar says "out" for "spread", the line under the map says "over" for "overdredge", a section's title takes a second line, and a long name in the report gets a line to itself.
- While a change's figures are being worked out, the sidebar has "…" for them. "Working out the figures…" takes the place of its warnings, a section's figures and the report, and the map has no marks for the warnings' places.
- Mud that's too thin to dig isn't shaded as dug in a strip, on the map or in a section. Only its warning's place is marked, on the map. In a section, a floor with such mud has its "deep enough" mark on the bed.
- A section's picture reaches as high as the cuts and their limits do in its unsurveyed ground. Any overdredge gets a pixel, or without color a character, so it can be drawn below its limit.

### Editing and saving
- A new cut is offered the depth, slope and allowance of the last one, or else 10 m, 1:3 and 0.
- In a form, or at `t` or `i`, typing nothing or just spaces keeps the value that's shown.
- `f` brings a cursor that's off the survey back to the middle, unless it's holding a point.
- Undo goes back to the start of the session. The section's line, and a sketch that isn't finished, aren't saved.
- A design's file counts as changed by someone else even if only its layout differs. The screen says "Not saved" after the next change.
- A save that fails is tried again until it succeeds, even if the design has changed since. A folder that vanishes after the start is a failed save, as is a link that leads into a missing folder.
- At exit, a change that was undone still counts as a change. With no change at all, nothing is written or printed, whatever has become of the file.
- The exit code is 1 if a file or the terminal can't be used, 2 for a wrong command line, 130 after Ctrl-C and 141 if the report's pipe is closed. A warning doesn't change it.
