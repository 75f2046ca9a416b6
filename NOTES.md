# Notes

## Open questions about the spec
- **May an axis that was kept by `keepdims=True` stretch along an axis of another name?** NumPy allows it. Here it keeps its name, so it may not. `[..., None]` makes an axis with no name, which stretches along any.
- **Is an unknown shape a failure?** It isn't a pass, so it has an exit code of its own, 3.
- **May one array have two axes of the same name?** It may, as a table of differences between hours does. Swapping those two can't be noticed.

## Rules that must always hold
1. Axes with different names never match, even when their lengths are equal.
2. Summing over an axis removes exactly that axis, unless my code asks to keep it.
3. An operation that the checker doesn't know gives an unknown shape, and an unknown shape is never reported as checked.
4. Slicing, transposing and stretching never move a name to the wrong axis.
5. The disagreement that I'm shown is the first one in my file, and a file that has one never passes.
6. A label that I wrote is used or refused, and never silently ignored.
7. My forecast code is only read, and never run.
