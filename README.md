# Forecast Axis Checker

Follows named axes through NumPy code, and catches sums and combinations that use the wrong one, even when the sizes match. It reads the code with Python's `ast` and `tokenize`, and never runs it.

Building it needs Python 3.11 or later and a C compiler, but not NumPy. Keep the folder that's built beside the program.

    stet release -o out/axischeck
    out/axischeck demo/surf.py

```text
demo/surf.py
   3  energy    (beach, hour=24, direction=24)  labelled
   4  exposure  (beach, direction=24)           labelled
   5  tide      (hour=24)                       labelled
   7  arriving  (beach, hour=24, direction=24)  checked
   8  share     (beach, hour=24, direction=24)  checked
   9  hourly    (beach, direction=24)           checked
  10  surf      ?                               DISAGREES
  11  rhythm    ?                               unknown: no rule for numpy.fft.rfft() on line 11

demo/surf.py:10:8: axes disagree: direction=24 is lined up with hour=24
    surf = np.sqrt(hourly) * tide
           ^^^^^^^^^^^^^^^^^^^^^^
    array:  beach  direction=24
    array:         hour=24

3 checked, 3 labelled, 1 unknown. The axes disagree.
```

Line 9 summed over hours where it meant directions. *Labelled* axes are taken on trust, *checked* ones follow from labels by known rules, and *unknown* ones weren't checked.

| Exit code | Meaning |
|-|-|
| 0 | Nothing disagrees, and nothing is unknown |
| 1 | Axes disagree |
| 2 | A file can't be read, isn't Python, or has a label that's miswritten or can't be used |
| 3 | No disagreement was found, but some shapes are unknown |

## Labels
A label goes on its statement's line, or above it. Lengths are optional. **A label is one line,** and a comment below it is never read as more of it. So one that ends with a comma is refused, though `(hour=24,)` is good.

```python
import numpy as np

energy = np.load("energy.npy")  # axes: beach, hour=24, direction=24
gain = read_gain()  # axes: ()

# axes tide: hour
# axes wind: beach, hour
tide, wind = read_weather()

# A label on a result is checked, so a sum over the wrong axis is caught on the spot.
hourly = energy.sum(axis=2)  # axes: beach, hour
peak = energy.max(axis=1, keepdims=True)  # axes: beach, hour=1, direction

# axes return: beach
def daily(heights):  # axes: beach, hour
    return heights.mean(axis=1)

outlook = daily(hourly * tide * gain)
```

On a line with no code, only the first comment can be a label, so commenting out a line takes its label with it. **So `# Tide in metres  # axes: hour`, alone on a line, is no label,** and isn't refused either. **A label above its statement has to be commented out too,** or it's for the next one.

A label is refused if it's for a name that's set by a plain `import`, or imported from NumPy, as a heading such as `# Axes: beach, hour` above the imports would be. `from tides import today  # axes: hour=24` is good, **so a label on `from scipy import signal` is trusted too.**

A label on an unknown result is trusted, which lets checking go on after an unfamiliar operation. But arithmetic keeps the axes of its known operands, so `tide * gain()` can't be labelled `direction`.

A label on a bare annotation, such as `hourly: np.ndarray  # axes: beach, hour`, is also for each later assignment to that variable in the same scope, if that has no label of its own and gives a known array with at least one axis.

A label on a `*` or `**` parameter holds inside its function, but every call of that function is unknown, as when a list is passed to a labelled parameter.

When a decorated function is called by name, its arguments are taken to arrive as written, and are compared with its labels. Its result is unknown, since a decorator may change it. Calls of methods aren't compared with labels.

## Positions
A number that counts along an axis belongs to it. Using it on an axis with another name, as an index or as a slice's start or stop, is a disagreement.

```python
for h, t in enumerate(tide):
    energy[:, :, h] *= t  # a position along hour is used on direction=24
```

These belong to an axis:
- A length of it: `len(tide)`, `energy.shape[1]`, or the `size` of an array with just that axis
- The counter of an `enumerate` that walks it, directly or through `zip`, or of a `range` whose stop belongs to it
- The single number from `argmax`, `argmin` or their `nan` forms, on an array with just that axis

A position keeps its axis through assignment, `int()`, and `+` or `-` of a known whole number. **Any other arithmetic, such as `h // 3` or `h % 12`, gives a position with no axis, which fits any.** So does a written number, a counter from `range(24)` or a parameter labelled `()`, and a mix-up with one of those isn't caught.

Where paths meet, a position that has one axis on some paths and none on the rest has that axis. If paths give it different axes, indexing by it is unknown.

A slice with an unknown bound keeps its axis, as `energy[:, start:stop]` needs. **So a position isn't caught as a bound once it has been through something unknown,** such as a list, a dict, an unfamiliar call or a `global` name.

## Masks and arrays of positions
```python
day = tide > 0
lit = energy[:, day]           # (beach, hour, direction=24)
peak = energy.argmax(axis=2)
facing = weights[peak]         # (beach, hour=24)
wrong = energy[:, :, day]      # a mask along hour=24 is used on direction=24
```

A *mask* is a known array with at least one axis. It comes from a comparison, a known function that gives Bools (such as `isnan` or `any`), `astype(bool)`, `dtype=bool`, or `&`, `|`, `^` or `~` on masks.

An *array of positions* belongs to an axis as a single position does, with the same rules for arithmetic and paths, and each of its items is a single position. It comes from:
- `argmax`, `argmin`, their `nan` forms or `argsort`, along one axis
- `arange` of just an axis's length
- `nonzero` or `where` of just a mask, which give one for each of its axes, or `flatnonzero` of a mask with one axis
- `astype(int)` on any other known array, whose positions have no axis and so fit any

Both last through assignment, matching labels, indexing, copying, moving or adding axes, the reshapes below, and being stored into. In brackets, to read or to store:
1. A mask covers as many axes as it has, and never stretches. A name or a length that differs is a disagreement.
2. A mask leaves one axis with no length, named for those that it covers. So `energy[energy > 0]` is (beach_hour_direction).
3. An array of positions disagrees on an axis with another name. Otherwise its own axes replace that axis.
4. A written list of whole numbers keeps the axis's name, and gives it the list's length. Each has to be in range. Beside another list or array, the result is unknown.
5. Each mask and position is compared with its axis, and the leftmost misfit is shown. Then the axes that the arrays leave are lined up as in arithmetic, so `energy[:, tide > 0, weights > 0]` disagrees.
6. Those axes go where NumPy puts them, which is first if a slice, `None` or `...` separates any two of the arrays, lists and single numbers. So `energy[0, :, weights > 0]` is (direction, hour=24).

`take` with an `axis` and positions or a list works like brackets on that axis. `take_along_axis` compares its positions with the axis, puts their axis at that place, and lines up the others as in arithmetic.

Anything else in brackets is unknown: a loaded array, a single Bool, an array that's a mask on only some paths, or a selection along an axis with no name. **`astype` tells the checker what a loaded array holds,** as in `energy[:, picked.astype(bool)]` or `weights[picked.astype(int)]`.

**A mask or a position isn't compared if the same brackets hold an unknown index,** which may take any number of axes. So `energy[b, :, tide > 0]` is unknown if `b` is, and a label on it passes.

**Two selections or orderings of one axis aren't told apart,** so `tide[day] + tide[~day]` passes, and so does `tide + tide[order]`. **What's stored into an array of positions isn't followed,** so `order[0] = weights.argmax()` leaves `order` along the axis that it had.

## Reshapes
```python
n_beach, n_hour, n_dir = energy.shape
column = tide.reshape(-1, 1)                      # (hour=24, 1)
row = np.reshape(weights, (1, 24))                # (1, direction=24)
hourly = energy.sum(axis=2)
tall = hourly.reshape(n_beach, n_hour, 1)         # (beach, hour=24, 1)
back = tall.reshape(hourly.shape)                 # (beach, hour=24)
joined = energy.reshape(-1, 24)                   # unknown
swapped = energy.reshape(n_beach, n_dir, n_hour)  # unknown
```

`x.reshape(...)` and `np.reshape(x, ...)` are followed when they only add or drop axes of length 1. That's when, leaving out the 1s on both sides, the new lengths are the array's own, in order. Each may be:
- A whole number, written out or in a variable, if it's the length that the axis is known to have
- A length that's read from an axis of the same name, such as `len(tide)` or one of `energy.shape`, even if no label gives it. If both lengths are known, they have to be equal. Beside a `-1`, both have to be known, or neither.
- `-1`, once, for the one axis that's left at its place. It doesn't stand for a 1.

The array's axes keep their names and lengths. Each 1 in the new shape is an axis with no name, as `None` makes, even where `keepdims` had left one with a name. Any other reshape is unknown, such as one that splits or joins axes or is given `order`.

**An axis with no length is taken to be longer than 1, and as long as any other of its name that has none.** So `energy[open_beaches].reshape(n_beach, -1, 24)` passes for a mask by beach, though NumPy would mix its beaches with its hours.

After `energy.shape = ...` or `setattr(energy, "shape", ...)`, every array is unknown, since any may be the same one. **`setattr` is only caught if `"shape"` is written out,** in the call or in a variable. A name that's worked out isn't, and nor is `__setattr__`, a call with `*`, or `setattr` assigned to another name.

## What it knows
- Arithmetic, comparisons and item-by-item functions such as `sqrt`, `maximum` and `where`
- Sums and other reductions, with `axis` and `keepdims`, and `average`, `trapezoid`, `cumsum` and `diff`
- Numbers, slices, `None`, `...`, masks, arrays of positions and written lists in brackets, to read or to store
- `argsort`, `arange`, `nonzero`, `flatnonzero`, `take` and `take_along_axis`
- `.T`, `transpose`, `swapaxes`, `moveaxis`, `expand_dims`, `squeeze`, `broadcast_to` and the reshapes above
- `@`, `dot`, `tensordot`, `einsum`, `outer`, `concatenate` and `zeros(energy.shape)`
- Branches, loops, and calls of the file's own labelled functions

src/catalog.stet has the full list. Anything else is unknown, including any other `reshape` and indexing by a loaded array. An unfamiliar call that's given a labelled array is listed as unknown even if its result is dropped, except for `print` and NumPy's `save` functions.

## What's proved
Each proof is about one rule, given the axes and numbers that it's handed. Getting those from your code, and carrying the rule's answer to the report, is only tested, so **a file that passes isn't proved right.** The rules take an axis with no length to be longer than 1. Where a rule gives an unknown shape, a label may still vouch for it.

Combining arrays
- Arithmetic never lines up two axes with different names, whatever their lengths. Its result is the shape that the operands stretch to, with every name in its place and no other. It's only refused for different names, or for given lengths that differ and aren't 1. If an operand is unknown, the result still ends with the axes of the others.
- If both sides are known, `+=` and a store never line up different names either, and the array that's changed keeps its axes.
- `@`, `dot`, `tensordot` and `concatenate` never pair axes with different names, and accept all arrays whose axes fit. The products leave just the unpaired axes, in NumPy's order, and `concatenate` keeps every name in its place. It only gives up if the joined axis has no name.
- In `einsum`, axes that have the same letter never have different names, and each that's kept goes to its letter's place. That it accepts valid code is only tested.

Summing and moving axes
- A sum works just when its numbers are different axes of the array, and removes exactly those. With `keepdims` they stay, with their names and length 1, and the rest don't change.
- `transpose`, `swapaxes`, `moveaxis`, `expand_dims` and `squeeze` put each axis where the code says. Each accepts just the axis numbers that are valid for it, so `transpose` can't lose or repeat an axis. `.T` reverses them. Which axes `sum()`, `transpose()` and `squeeze()` work on when they're given no numbers is only tested.
- A `reshape` is followed for just the lengths that are listed under Reshapes. Each 1 gives an axis with no name. The other places get the array's longer axes, unchanged and in order, and never one with another name or length than the code asked for.
- In an array's brackets, any mix of numbers, slices, `None` and `...` puts each name where NumPy does. It's only refused for too many indexes, one that's out of range, or a position on an axis with another name. A second `...`, a slice of an axis with no name, or a position that depends on the path may give an unknown shape. An index that the checker thinks may be a single Bool always does.
- Indexing an array never gives a known shape if an index, or a slice's start or stop, belongs to an axis with another name, or to different axes on different paths. When two paths' values are joined, a position on either keeps its axis. Working out which axis a position belongs to is only tested, and so is reporting the mix-up as a disagreement.

Selecting
- Brackets never give a known shape if a mask's axes aren't those that it covers, if an array of positions belongs to an axis with another name, or if a list's number is out of range.
- The axes that the arrays leave are lined up as in arithmetic and put where NumPy puts them, and the other axes keep their order. A mask over one axis leaves that name. The joined name that a mask over several leaves is only tested.
- A selection is only refused where other indexing is, for a mask or a list that doesn't fit, or for arrays that can't be lined up. It's only unknown where other indexing may be, or for an index of an unknown kind, a list beside another list or array, or an axis with no name.
- `take_along_axis` only gives a known shape for positions that fit its axis. It puts their axis at that place, and never lines up different names.
- Part of a mask still holds Bools, and part of an array of positions keeps their axis. Where paths meet, a value is only a mask, or an array of positions, if it's one on both.

Unknown shapes, labels and verdicts
- Arithmetic, `@` and indexing never give a known shape from an unknown array or index. But a slice of an array keeps its axis whatever its bounds are, and slicing a tuple, such as `energy.shape`, isn't covered.
- A known function never gives a known shape if an argument that decides its shape is unknown, such as its array, `axis` or `keepdims`. Which arguments those are is only tested, and so is calling a method on an unknown value, as in `loaded.sum()`.
- When two paths' values are joined, the shape is only known if it's true of both. If it's unknown, a label on it is doubted unless its names fit the array on each path. Carrying that doubt through later operations is only tested.
- Only a known array or number gets the verdict "checked". A known value matches its label just when their axes agree. Any other value takes the label's axes, unless it's known to end with different ones.
- Of two disagreements, the one that starts first is kept. A file's exit code is 0 just when its final findings have no disagreement and nothing unknown. Two files' codes only combine to 0 if both are 0.

## What's only tested
The proofs are about the rules, and take NumPy's behavior from how we wrote it down. Nothing compares with NumPy itself. These are only tested:
- Reading Python, labels, `einsum`'s subscripts, a slice's bounds and a reshape's lengths, telling a label from another comment, refusing one that's wrapped or is for a module, and printing.
- That a number which isn't known never picks an axis from a shape, and that reshaping in place is noticed.
- Choosing the rule for each piece of code and passing it its arguments, and listing each operation that couldn't be checked. src/model.tests compares generated programs with a model that tells axes apart by their lengths, and works out a reshape's `-1` by division.
- Telling which single numbers can't be Bools, and following a position's axis through arithmetic, tuples and comprehensions. src/positions.tests makes, passes along and uses positions in every way that it lists.
- Telling which arrays are masks or positions, and following them through labels, arithmetic and functions. src/kinds.tests makes, passes along and uses them in every way that it lists. src/selecting.tests compares brackets with a model, including which misfit is shown, and `take` is compared with brackets.
- Comparing a decorated function's arguments with its labels, leaving a call unknown for a label on `*` or `**`, finding the bare annotation that an assignment is under, and knowing `suppress` by another name.
- Following branches, loops, `try`, classes, lambdas and calls. test/paths.py has Python run 4,000 generated programs along their paths, and compares each shape that was called checked with what it really was.
- The lengths that slices, `diff` and `concatenate` give, and the functions that aren't named above.
- That your code is never run. Its reader is also in a sandbox, which at run time denies it your files and the network.
