# Notes

## Rules that must always hold
1. Axes with different names never match, even when their lengths are equal. So a position, a mask or an array of positions that belongs to one axis is never called checked on an axis with another name.
2. Summing over an axis removes exactly that axis, unless my code asks to keep it.
3. An operation that the checker doesn't know gives an unknown shape, and an unknown shape is never reported as checked. Nor is a shape that rests on a guess at which axis a number means.
4. Slicing, selecting, transposing, reshaping and stretching never move a name to the wrong axis. A result that's called checked has the axes that NumPy gives it, in NumPy's order. This takes an axis with no length to be longer than 1, and two such axes of one name to be equally long.
5. The disagreement that I'm shown is the first one in my file, and a file that has one never passes.
6. A label that I wrote is used or refused. It's never silently ignored, cut short at a comma or used for a module, and it has no effect once I comment out its line. The one exception is a module that can't be told from another file's array, as in `from scipy import signal`.
7. My forecast code is only read, and never run.

## Other rules
Labels
- A comment is a label if it's `axes:` or `axes NAME:`, in any case. It may share a line with another comment, as in `# axes: hour  # noqa`. A run of `#` counts as one. A label can't end with a comma, though `(hour=24,)` is good.
- A comment that's nearly a label, and ends with a list of axes, is refused: `axis:` or another one-letter slip, a missing colon, two variables, or other words before `axes:`. Where it could well be prose, it's only refused if it names an axis that one of the file's labels has.
- A label on a line of its own is for the next statement, and never the one above. A parameter's label goes beside it or above the `def`.
- A label is refused if it's for a name that's set by a plain `import`, or imported from NumPy. So it is where a module with no dot in its name is assigned or annotated, as in `xp = np`. But after `import time`, a label on `time = load()` is good.
- A label is for one statement. A later assignment to that variable isn't compared with it.
- A label on a bare `x: Array` is compared with what `x` already holds. It's also for each assignment to `x` below it in the same scope, including `+=`, `:=` and a loop's variable, if that has no label of its own and gives a known array with at least one axis. If `x` has several such labels, the nearest one above counts.
- A label vouches for everything unknown in its statement, apart from axes that differ between paths. But arithmetic keeps the axes of its known operands, so `tide * gain()` can't be labelled `direction`.
- A label on `+=` or on a store is also compared with the axes that the array already has.
- A label has to say when an axis has length 1, as `hour=1` or `1`. A slice whose bounds aren't known counts as longer than 1, except for `h:h + 1`, which counts as 1. So `energy[:, h - 1:h].squeeze(1)` disagrees.
- When a decorated function, an `async` one or a generator is called by name, its result is unknown. Its arguments are taken to arrive as written, and are compared with its labels if each has a parameter of its own and none that's required is left out.
- A label on a `*` or `**` parameter holds inside its function, but every call of that function is unknown, as when a list is passed to a labelled parameter.
- A labelled value is taken to be a NumPy array, and a parameter's default is only compared with its label if it has known axes.

Disagreements
- Two given lengths of one axis that differ also disagree, and so does an axis number or an index that's out of range.
- An axis that's kept by `keepdims=True` keeps its name, so it can't stretch along an axis of another name. `[..., None]` makes an axis with no name, which stretches along any.
- Every statement that disagrees marks its variable, but only the first is explained. What's computed from it is unknown.
- An unknown operand is taken to stretch as a NumPy array does. So `A * tide` has to end with `hour`, and a product with a SciPy sparse matrix has to be written `A @ tide`.

Positions
- These belong to an axis: a length of it, such as `len(tide)`, `energy.shape[1]` or the `size` of an array with just that axis; the counter of an `enumerate` that walks it, directly or through `zip`, or of a `range` whose stop belongs to it; and the single number from `argmax`, `argmin` or their `nan` forms, on an array with just that axis.
- A position keeps its axis through assignment and `int()`. It's compared as an index, and as a slice's start or stop.
- A known whole number is one that's written out, or a variable that holds the same one on every path. So `h + 2 * 3` has no axis, and nor have `23 - h` and `len(tide) - h`.
- Where paths meet, a position that has one axis on some paths and none on the rest has that axis. If paths give it different axes, an index or a slice by it is unknown. A label on such a result is used, but the value is also listed as unknown.
- A value that's a position on one path and anything else on another, such as `None`, is still compared with the axis that it's used on. If it fits, an index by it is unknown.
- A name that a comprehension unpacks, as in `for h, t in enumerate(tide)`, has an unknown shape, but is compared in the same way.
- Any position fits an axis that has no name. A slice's step isn't compared.
- Of an index that's out of range, a mask that doesn't fit and a position on the wrong axis, the one further left is shown.

Selections
- A mask is a known array with at least one axis. It comes from a comparison, a known function that gives Bools (such as `isnan` or `any`), `astype(bool)`, `dtype=bool`, or `&`, `|`, `^` or `~` on masks.
- An array of positions belongs to an axis as a single position does, with the same rules for arithmetic and paths, and each of its items is a single position. It comes from `argmax`, `argmin`, their `nan` forms or `argsort` along one axis, `arange` of just an axis's length, `nonzero` or `where` of just a mask (one for each of its axes), or `flatnonzero` of a mask with one axis. `astype(int)` on any other known array gives positions with no axis.
- A mask covers as many axes as it has, and never stretches, so a name or a length that differs is a disagreement. It leaves one axis with no length, named for those that it covers. So `energy[energy > 0]` is (beach_hour_direction).
- An array of positions puts its own axes in place of the one that it's used on.
- A written list of whole numbers keeps the axis's name, and gives it the list's length. Each has to be in range. Beside another list or array, the result is unknown.
- Once each mask and position has been compared with its axis, the axes that the arrays leave are lined up as in arithmetic. So `energy[:, tide > 0, weights > 0]` disagrees.
- Those axes go first if a slice, `None` or `...` separates any two of the arrays, lists and single numbers. So `energy[0, :, weights > 0]` is (direction, hour=24).
- A single Bool in brackets is unknown. So is an array that's a mask on only some paths, and a selection along an axis with no name.
- NumPy's names for a type count as `bool` and `int` do, as in `np.bool_`, `np.intp` and `"int32"`. `astype(int)` keeps the axis of what's a position already, and any other type drops it. `dtype=int` makes no positions.
- `&`, `|` and `^` only give a mask if both sides are masks, so not with a single Bool. But `&=`, `|=` and `^=` leave a mask a mask.
- Masks and positions, even single ones, last through assignment, matching labels, indexing, copying, moving or adding axes, `squeeze`, `broadcast_to`, a reshape that's followed, `take`, `take_along_axis` and being stored into. They don't last through `sort`, `flip`, `roll`, `zeros_like` or `where`, or into or out of one of the file's own functions.
- What's taken from an array of positions by an unknown index is still compared with the axis that it's used on. So is an array that's positions on only some paths. If it fits, an index by it is unknown.
- On an axis with no name, a mask or a list still has to fit its length of 1. A list beside another list or array is still compared with its axis, and so are the others.
- A mask's joined name may be of any length. Each `x = np.outer(x, x)` and `x = x[x > 0]` doubles it.
- A list in a variable isn't a written list, and nor is one that holds a counter.
- `take` with an `axis` works like brackets on that axis, for positions, a list or a single number. It's unknown for a mask, which NumPy would read as 0s and 1s.
- `take_along_axis` compares its positions with the axis, puts their axis at that place, and lines up the others as in arithmetic. It disagrees unless its two arrays have as many axes, and uses the last if none is given.

Reshapes
- A reshape is followed when, leaving out the 1s on both sides, the new lengths are the array's own, in order. Each 1 gives an axis with no name, even where `keepdims` had left one with a name. Any other reshape is unknown, and so is one that's given `order`.
- A whole number, written out or in a variable, is an axis's own length if the axis is known to have it. One `-1` stands for the axis that's left at its place, but never for a 1.
- A length that's read from an axis of the same name is its own too, even if no label gives it. If both lengths are known, they have to be equal. Beside a `-1`, both have to be known, or neither.
- A length that's read from an axis with another name is never the array's own, by rule 1. So `tide.reshape(len(weights), 1)` is unknown, though both are 24. A length of 1 may be read from any axis.
- The `size` of an array with one axis counts as a length that's read from it. A length that has been through arithmetic or `int()` doesn't, and nor does one from unpacking with a `*` that takes other than one item.
- A written list or a lone length does as well as a tuple, and the function also takes it as `shape=` or `newshape=`.
- A named axis of length 1 is dropped like any other, so `(tide[:1] > 0).reshape(1)` is a mask along an axis with no name, which fits any of length 1.
- A `-1` beside a length of 0, which NumPy refuses, is unknown.
- If a reshape's array or one of its lengths is unknown, that value's reason is given, as for other known functions.
- Positions whose new shape is unknown are still compared with the axis that they're used on, unless the call has another argument, such as `order`.

What's unknown
- A call such as `plot(tide)` is unknown even though its result is dropped, since it may combine its arrays as `np.copyto` does. `print` and NumPy's `save` functions aren't listed.
- Conditions aren't worked out, so every path counts as possible. A variable is unknown if its axes depend on the path, as with a total that starts at 0 and then has arrays added in a loop.
- A label on a value that has other known axes on some path is used, but the value is also listed as unknown. So it is if indexing or a known function comes between the paths' meeting and the label, but not if an unfamiliar call such as `x.ravel()` does. A path that gives a single number, `None` or an unknown value is taken to fit.
- A variable that only some paths set keeps its axes, since the others would stop at it. In a class's body or after `import *` they may not, so there it's unknown.
- After a loop or a `try`, a variable may hold any value that it had inside. A function may see any value that an outer variable ever has.
- A name that's in a `global` or `nonlocal` statement is unknown wherever it's read. `import *` makes everything but imports unknown, and `resize` or setting `.shape`, even by `setattr`, does that to every array. If that's in a function, a class, a lambda or a generator expression, nothing in the file is called checked, though disagreements are still shown.
- A single value in brackets is only a position if it can't be a Bool: a counter, a length, an `argmax`, an `int(...)`, an item of an array of positions, a value that's labelled `()` on trust, or arithmetic on one. So if `picked` was loaded, `energy[picked[0]]` is unknown, and `energy[int(picked[0])]` isn't.
- A slice of a shape or another tuple is unknown unless its bounds are known numbers, even if it's `shape[k:k + 1]`.
- Attributes such as `self.energy` and a dict's items are unknown when they're read, and so is part of an unknown array when it's stored into. Calls of methods and other files' functions aren't compared with labels.
- If known axes meet unknown ones or an unfamiliar operation, and no variable holds the result, it's listed as `(expression)`. So is the first place where two unknown values meet, if the file would pass otherwise. Once a known array has gone into a dict, an attribute, `*args` or a returned tuple, one unknown value or object is enough.
- A result with more than 64 axes, which NumPy refuses, is unknown.
- Saving a list of arrays is unknown, since NumPy lines them up.
- A lambda or a generator expression is checked with the values that variables have where it's written. If one that it reads changes later, it's also listed as unknown. A position that only changes its axis counts if the code indexes some other axis by a computed number, by positions or by a written `0:1`. An array that only stops being a mask or positions counts if the code indexes by something computed.
- A function doesn't see a name that `import *` set if the file only sets it later.
- It's assumed that no other file's code reshapes an array in place, that `exec` and the like set no variables, and that only a call of `suppress` in its header, under any name, makes a `with` swallow an exception.

Files
- Each file is checked by itself. With several, the exit code is the first of 2, 1, 3 and 0 that any of them has.
- Code that's nested more than 80 deep is refused. A long sum or a long chain of `elif` isn't nesting.
