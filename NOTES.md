# Notes

## Rules that must always hold
1. Axes with different names never match, even when their lengths are equal. So a position, a mask or an array of positions that belongs to one axis is never called checked on an axis with another name.
2. Summing over an axis removes exactly that axis, unless my code asks to keep it.
3. An operation that the checker doesn't know gives an unknown shape, and an unknown shape is never reported as checked. Nor is a shape that rests on a guess at which axis a number means.
4. Slicing, selecting, transposing, reshaping and stretching never move a name to the wrong axis. A result that's called checked has the axes that NumPy gives it, in NumPy's order. This takes an axis with no length to be longer than 1, and two such axes of one name to be equally long.
5. The disagreement that I'm shown is the first one in my file, and a file that has one never passes.
6. A label that I wrote is used or refused. It's never silently ignored, cut short at a comma or used for a module, and it has no effect once I comment out its line. The one exception is a module that can't be told from another file's array, as in `from scipy import signal`.
7. My forecast code is only read, and never run.

## Other rules
Labels
- A comment is a label if it's `axes:` or `axes NAME:`, in any case. It may share a line with another comment, as in `# axes: hour  # noqa`. On a line with no code, what follows the first comment is neither used nor refused, and a run of `#` counts as one.
- A comment that's nearly a label, and ends with a list of axes, is refused: `axis:` or another one-letter slip, a missing colon, two variables, or other words before `axes:`. Where it could well be prose, it's only refused if it names an axis that one of the file's labels has.
- A label on a line of its own is for the next statement, and never the one above. So if only its statement is commented out, it's for the one after that. A parameter's label goes beside it or above the `def`.
- A label is also refused where a module with no dot in its name is assigned or annotated, as in `xp = np`. But after `import time`, a label on `time = load()` is good.
- A label is for one statement. A later assignment to that variable isn't compared with it.
- A label on a bare `x: Array` is also compared with what `x` already holds. The later assignments that it's for are those below it in the file, including `+=`, `:=` and a loop's variable. If `x` has several such labels, the nearest one above counts.
- A label vouches for everything unknown in its statement, apart from axes that differ between paths. So `x = energy[:, :, picked]  # axes: beach, hour, direction` passes if `picked` was loaded, and so does a labelled call of a method that's given the wrong array.
- A label on `+=` or on a store is also compared with the axes that the array already has.
- A label has to say when an axis has length 1, as `hour=1` or `1`. An axis with no length counts as longer than 1. So does a slice whose bounds aren't known, except for `h:h + 1`, which counts as 1. So `energy[:, h - 1:h].squeeze(1)` disagrees.
- An `async` function or a generator is treated as a decorated one is. Their arguments are only compared if each has a parameter of its own, and none that's required is left out.
- A labelled value is taken to be a NumPy array, and a parameter's default is only compared with its label if it has known axes.

Disagreements
- Two given lengths of one axis that differ also disagree, and so does an axis number or an index that's out of range.
- An axis that's kept by `keepdims=True` keeps its name, so it can't stretch along an axis of another name. `[..., None]` makes an axis with no name, which stretches along any.
- An array may have two axes of the same name, as a table of differences between hours does. Swapping those two isn't noticed.
- Every statement that disagrees marks its variable, but only the first is explained. What's computed from it is unknown.
- An unknown operand is taken to stretch as a NumPy array does. So `A * tide` has to end with `hour`, and a product with a SciPy sparse matrix has to be written `A @ tide`.
- A function that keeps its axes, such as `cumsum` or `roll`, can't be caught working along the wrong one.

Positions
- A known whole number is one that's written out, or a variable that holds the same one on every path. So `h + 2 * 3` has no axis, and nor have `23 - h` and `len(tide) - h`.
- A value that's a position on one path and anything else on another, such as `None`, is still compared with the axis that it's used on. If it fits, an index by it is unknown.
- A name that a comprehension unpacks, as in `for h, t in enumerate(tide)`, has an unknown shape, but is compared in the same way.
- Any position fits an axis that has no name. A slice's step isn't compared.
- Of an index that's out of range, a mask that doesn't fit and a position on the wrong axis, the one further left is shown.
- Masks and positions aren't compared in brackets that also hold something that may take any number of axes, such as a loaded array or an unknown value.
- A slice whose bound has different axes on different paths is unknown too. A label on such a result is used, but the value is also listed as unknown.

Selections
- NumPy's names for a type count as `bool` and `int` do, as in `np.bool_`, `np.intp` and `"int32"`. `astype(int)` keeps the axis of what's a position already, and any other type drops it. `dtype=int` makes no positions.
- `&`, `|` and `^` only give a mask if both sides are masks, so not with a single Bool. But `&=`, `|=` and `^=` leave a mask a mask.
- Masks and positions also last through `squeeze`, `broadcast_to`, `take` and `take_along_axis`, and a single position lasts through all that an array of them does. They don't last through `sort`, `flip`, `roll`, `zeros_like` or `where`, or into or out of one of the file's own functions.
- What's taken from an array of positions by an unknown index is still compared with the axis that it's used on. So is an array that's positions on only some paths. If it fits, an index by it is unknown.
- On an axis with no name, a mask or a list still has to fit its length of 1. A list beside another list or array is still compared with its axis, and so are the others.
- A mask's joined name may be of any length. Each `x = np.outer(x, x)` and `x = x[x > 0]` doubles it.
- A list in a variable isn't a written list, and nor is one that holds a counter.
- `take` also accepts a single number, and is unknown for a mask, which NumPy would read as 0s and 1s. `take_along_axis` disagrees unless its two arrays have as many axes, and uses the last if none is given.

Reshapes
- A length that's read from an axis with another name is never the array's own, by rule 1. So `tide.reshape(len(weights), 1)` is unknown, though both are 24. A length of 1 may be read from any axis.
- The `size` of an array with one axis counts as a length that's read from it. A length that has been through arithmetic or `int()` doesn't, and nor does one from unpacking with a `*` that takes other than one item.
- A written list or a lone length does as well as a tuple, and the function also takes it as `shape=` or `newshape=`.
- A named axis of length 1 is dropped like any other, so `(tide[:1] > 0).reshape(1)` is a mask along an axis with no name, which fits any of length 1.
- A `-1` beside a length of 0, which NumPy refuses, is unknown.
- If a reshape's array or one of its lengths is unknown, that value's reason is given, as for other known functions.
- Positions whose new shape is unknown are still compared with the axis that they're used on, unless the call has another argument, such as `order`.

What's unknown
- An unknown shape isn't a pass, so it has an exit code of its own, 3.
- A call such as `plot(tide)` is unknown even though its result is dropped, since it may combine its arrays as `np.copyto` does.
- Conditions aren't worked out, so every path counts as possible. A variable is unknown if its axes depend on the path, as with a total that starts at 0 and then has arrays added in a loop.
- A label on a value that has other known axes on some path is used, but the value is also listed as unknown. So it is if indexing or a known function comes between the paths' meeting and the label, but not if an unfamiliar call such as `x.ravel()` does. A path that gives a single number, `None` or an unknown value is taken to fit.
- A variable that only some paths set keeps its axes, since the others would stop at it. In a class's body or after `import *` they may not, so there it's unknown.
- After a loop or a `try`, a variable may hold any value that it had inside. A function may see any value that an outer variable ever has.
- A name that's in a `global` or `nonlocal` statement is unknown wherever it's read. `import *` makes everything but imports unknown, and `resize` or setting `.shape`, even by `setattr`, does that to every array. If that's in a function, a class, a lambda or a generator expression, nothing in the file is called checked, though disagreements are still shown.
- A single value in brackets is only a position if it can't be a Bool: a counter, a length, an `argmax`, an `int(...)`, an item of an array of positions, a value that's labelled `()` on trust, or arithmetic on one. So if `picked` was loaded, `energy[picked[0]]` is unknown, and `energy[int(picked[0])]` isn't.
- A slice of a shape or another tuple is unknown unless its bounds are known numbers, even if it's `shape[k:k + 1]`.
- Attributes such as `self.energy` and a dict's items are unknown when they're read, and so is part of an unknown array when it's stored into. Calls of methods and other files' functions aren't compared with labels.
- If known axes meet unknown ones or an unfamiliar operation, and no variable holds the result, it's listed as `(expression)`. So is the first place where two unknown values meet, if the file would pass otherwise. Once a known array has gone into a dict, an attribute, `*args` or a returned tuple, one unknown value or object is enough.
- A result with more than 64 axes, which NumPy refuses, is unknown.
- Saving a list of arrays is unknown, since NumPy lines them up.
- A lambda or a generator expression is checked with the values that variables have where it's written. If one that it reads changes later, it's also listed as unknown. A position that only changes its axis counts if the code indexes some other axis by a computed number, by positions or by a written `0:1`. An array that only stops being a mask or positions counts if the code indexes by something computed.
- A function doesn't see a name that `import *` set if the file only sets it later.
- It's assumed that no other file's code reshapes an array in place, that `exec` and the like set no variables, and that only a call of `suppress` in its header, under any name, makes a `with` swallow an exception.

Files
- Each file is checked by itself. With several, the exit code is the first of 2, 1, 3 and 0 that any of them has.
- Code that's nested more than 80 deep is refused. A long sum or a long chain of `elif` isn't nesting.
