# Notes

## Open questions about the spec
- **What is an "area" in "volumes by area"?** Here each channel or berth is one. Mud in an overlap is credited to the cut that governs there. There are no separate pay areas.
- **Does a slope end where it first meets the bed?** Here it doesn't. If the ground beyond a hollow rises back above the slope, that ground is dug and can raise a warning. This errs toward more mud and more warnings.
- **How far does a slope spread where nobody has sounded?** Here it's carried up to chart datum, or to the highest ground in the survey if that's higher.

## Rules that must always hold
1. Where cuts overlap, the one that's deepest at that spot governs, and the mud is counted only once.
2. Ground that is already deep enough never offsets digging elsewhere.
3. A cut is level on its floor, and its sides rise from the floor's edge at its slope, never as a wall.
4. Any cut whose slope enters a protected strip is named, even if a deeper cut governs there.
5. Unsurveyed cells are reported separately. They never add to a volume, and never pass as safe.
6. The figures on the screen are those of the design on the screen.
7. A drawing is never silently lost, and a file that can't be read is never overwritten.

## Other rules
