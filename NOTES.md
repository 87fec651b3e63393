# Notes

## Open questions about the spec
None.

## Rules that must always hold
1. Where cuts overlap, the one that's deepest at that spot governs, and the mud is counted only once.
2. Ground that is already deep enough never offsets digging elsewhere.
3. A cut is level on its floor, and its sides rise from the floor's edge at its slope, never as a wall.
4. Any cut or limit that enters a protected strip is named, even if a deeper cut governs there, or its mud is too thin to dig. It enters only where it lies below the bed, or may do so over unsurveyed ground.
5. Unsurveyed cells are reported separately. They never add to a volume. Those that a cut or its limit reaches never pass as safe. Over unsurveyed ground, on or off the grid, a side is carried up to the highest of datum, the highest sounding and the land height.
6. The figures on the screen are never those of another design than the one on the screen.
7. A drawing is never silently lost. Someone else's file, or one that can't be read, is never overwritten.
8. The land height never changes a volume, and raising it never removes an undercut warning or an unsurveyed cell.
9. A strip with unsurveyed ground never passes in silence: the report gives the height that it assumed, or says that none is set.
10. At 80 by 24, the sidebar's notices never hide the selected cut's numbers, or that there's an undercut.
11. Cells are judged at their centers, and each cut whose floor is under five cells wide is named, as is a channel whose whole center line is under five cells long. A berth's width is its area over its greatest span, so a narrow one that bends can be missed. Undercuts don't depend on the centers.
12. An allowance never changes a required volume, and raising one never removes a warning or lowers the total of unsurveyed cells.
13. Required mud plus overdredge, over all areas and before rounding, is exactly the mud of the same design with every cut deepened by its allowance.
14. At 80 by 24, none of a section's figures is cut off.
15. At a least thickness of 0, all mud counts, and only the help and the box at `i` mention it.
16. Raising the least thickness never adds required mud to any cut.
17. A cell that matches the marker, to a hundred-thousandth of the marker's size, never adds to a volume or passes as safe.
18. A change reaches the file without waiting for its figures, or for those of the change before.

## Other rules
- An area, in "volumes by area", is one cut. Mud in an overlap is credited to the cut that governs there.
- A slope goes on past where it first meets the bed. If the ground beyond a hollow or open water rises back above it, that ground is dug and can raise a warning.
- A protected strip is all the ground within a given distance of a quay's face, on both sides and around its ends, at any depth.
- There's no rescue file. If the design's own file can't be saved, and the terminal is then closed, the changes are lost.
- Depths and coordinates are kept to the millimeter, and a grid's values are rounded to it. Depths run to ±12,000 m, coordinates to ±100,000 km, and slopes from 1:0.01 to 1:1000.
- A grid whose cells are under 1 cm is refused, as it's probably in degrees. One that's mostly above datum gets a warning, just before the report's last line, to check whether it needs `--elevations`, or with that option, whether to leave it out.
- The report's last line gives the least and greatest depths of the surveyed cells, counting down even with `--elevations`, or says "no soundings."
- A grid with no `NODATA_value` uses -9999, with the same tolerance. `nan` always means unsurveyed. A grid is refused if it holds exactly -9999 or 9999 and that doesn't match its marker.
- A channel has square ends and round bends. Only the outside of a bend is rounded, so one that's near an end doesn't bulge past it. Slopes rise from the ends too, and fan out around corners.
- A berth's outline may not cross or touch itself.
- Of cuts that are equally deep at a spot, the one that was drawn first gets the mud.
- A cut's spread is the distance from its floor to the furthest dug cell that it governs.
- A cell's overdredge goes to the cut whose limit is deepest there, the first drawn of equals, even if another cut gets the required mud.
- Mud that's too thin to dig isn't shaded as dug in a strip, on the map or in a section. Only its warning's place is marked, on the map. In a section, a floor with such mud has its "deep enough" mark on the bed.
- Each cut's Floor, Sides, Beneath and Elsewhere are rounded to whole cubic meters, and the totals add those.
- Unsurveyed ground under a floor is reported at any depth, even if the floor is above datum and every sounding.
- An unsurveyed cell is listed under the cut that governs there. So raising the land height can move one from a floor that dries to a side that now passes under it.
- An unsurveyed cell that only limits reach is listed as "more", under the deepest limit's cut.
- A limit gets its own line for each strip that it enters, even if its cut has one. It's only said to run off the survey if its cut doesn't.
- In the sidebar, a cut and a quay are one warning. It's the cut's own if there is one, even where the cut "may undercut" and its limit "undercuts".
- A section's picture reaches as high as the cuts and their limits do in its unsurveyed ground.
- In a section, any overdredge gets a pixel, or without color a character, so it can be drawn below its limit. Its figure is on a second line of the title if it needs the room.
- Ground off the grid is unsurveyed. A cut that could reach it is listed, but no cells are counted there.
- A slope that ends exactly at a strip's edge doesn't enter it. In a cell that's only partly in a strip, just that part counts. A warning's place is the middle of the cell.
- A strip that ends exactly at the edge of the surveyed ground is fully surveyed.
- A name needs a character that shows by itself, so not just spaces, invisible characters or accents with no letter. A file with such a name is refused, even if an earlier version saved it.
- No two cuts or quays share a name, whatever the letter case.
- A new cut is offered the depth, slope and allowance of the last one, or else 10 m, 1:3 and 0.
- In a form, or at `t` or `i`, typing nothing or just spaces keeps the value that's shown.
- `f` brings a cursor that's off the survey back to the middle, unless it's holding a point.
- Undo goes back to the start of the session. The section's line, and a sketch that isn't finished, aren't saved.
- If the design's file was changed by someone else, even just in its layout, it isn't overwritten. The screen says "Not saved" after the next change, and the design is printed at exit.
- At exit, a change that was undone still counts as a change. With no change at all, nothing is written or printed, whatever has become of the file.
- While a change's figures are being worked out, the sidebar has "…" for them. "Working out the figures…" takes the place of its warnings, a section's figures and the report, and the map has no marks for the warnings' places.
- The sidebar says "out" for "spread" if a cut's numbers need the room, and lists fewer warnings if it's short of rows. In the report on the screen, a name that's too long for the table gets a line to itself.
- When any cut has an allowance, the sidebar gives each cut's. The line under the map says "over" for "overdredge" if it needs the room.
- The sidebar gives the least thickness when it's above 0. If it's short of rows, that takes the place of the line above the list.
- `]` is refused if depth plus allowance would pass 12,000 m.
- The design's folder is only looked for at the start. One that vanishes later is a failed save, as is a link that leads into a missing folder.
- A save that fails is tried again until it succeeds, even if the design has changed since.
- The exit code is 1 if a file or the terminal can't be used, 2 for a wrong command line, 130 after Ctrl-C and 141 if the report's pipe is closed. A warning doesn't change it.
