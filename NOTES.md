# Notes

## Open questions about the spec
- **What is an "area" in "volumes by area"?** Here each channel or berth is one. Mud in an overlap is credited to the cut that governs there. There are no separate pay areas.
- **Does a slope end where it first meets the bed?** Here it doesn't. If the ground beyond a hollow rises back above the slope, that ground is dug and can raise a warning. That includes land behind a quay, if the survey has it. This errs toward more mud and more warnings.
- **How far does a slope spread where nobody has sounded?** Here it's carried up to chart datum, or to the highest ground in the survey if that's higher.
- **What shape is a protected strip?** Here it's all the ground within a given distance of a quay's face, on both sides and around its ends, at any depth.

## Rules that must always hold
1. Where cuts overlap, the one that's deepest at that spot governs, and the mud is counted only once.
2. Ground that is already deep enough never offsets digging elsewhere.
3. A cut is level on its floor, and its sides rise from the floor's edge at its slope, never as a wall.
4. Any cut whose slope enters a protected strip is named, even if a deeper cut governs there.
5. Unsurveyed cells are reported separately. They never add to a volume, and never pass as safe.
6. The figures on the screen are those of the design on the screen.
7. A drawing is never silently lost, and a file that can't be read is never overwritten.

## Other rules
- Depths and coordinates are kept to the millimeter, and a grid's values are rounded to it. Depths run to ±12,000 m, coordinates to ±100,000 km, and slopes from 1:0.01 to 1:1000.
- A grid whose cells are under 1 cm is refused, as it's probably in degrees. One that's mostly above datum gets a warning, as it may be upside down.
- A grid with no `NODATA_value` uses -9999. `nan` always means unsurveyed. A grid is refused if it holds -9999 or 9999 and that isn't its marker.
- A channel has square ends and round bends. Only the outside of a bend is rounded, so one that's near an end doesn't bulge past it. Slopes rise from the ends too, and fan out around corners.
- A berth's outline may not cross or touch itself.
- Of cuts that are equally deep at a spot, the one that was drawn first gets the mud.
- A cut's spread is the distance from its floor to the furthest dug cell that it governs.
- Each cut's floor and side volumes are rounded to whole cubic meters, and the totals add those.
- Unsurveyed ground under a floor is reported at any depth, even if the floor is above datum and every sounding.
- Ground off the grid is unsurveyed. A cut that could reach it is listed, but no cells are counted there.
- A slope that ends exactly at a strip's edge doesn't enter it. In a cell that's only partly in a strip, just that part counts. A warning's place is the middle of the cell.
- No two cuts or quays share a name, whatever the letter case.
- A new cut is offered the depth and slope of the last one, or else 10 m and 1:3.
- `f` brings a cursor that's off the survey back to the middle, unless it's holding a point.
- Undo goes back to the start of the session. The section's line, and a sketch that isn't finished, aren't saved.
- If the design's file was changed by someone else, it isn't overwritten. The screen says "Not saved", and the design is printed at exit.
- A save that fails is tried again until it succeeds, even if the design has changed since.
- The exit code is 1 if a file or the terminal can't be used, 2 for a wrong command line and 130 after Ctrl-C. A warning doesn't change it.
