# Forecast Axis Checker

A surf forecast may keep its wave energy in a NumPy array that's arranged by beach, hour and direction. With 24 hours and 24 directions, code that mixes those two up still runs, and gives believable nonsense.

This command catches such mistakes. You name the axes of your inputs in comments, and it follows those names through your code. It prints each variable's axes, and the first place where they disagree. It only reads your code, and never runs it.

## Check a file
Build the command first. You need Stet, Python 3.11 or later and a C compiler, but not NumPy. If you move the command, move the whole `out` folder.

    stet release -o out/axischeck

Then label each input with a comment that begins with `axes:`. The lengths are optional. This file is demo/surf.py:

```python
import numpy as np

energy = np.load("energy.npy")  # axes: beach, hour=24, direction=24
exposure = np.load("exposure.npy")  # axes: beach, direction=24
tide = np.load("tide.npy")  # axes: hour=24

arriving = energy * exposure[:, None, :]
share = arriving / arriving.sum(axis=2, keepdims=True)
hourly = arriving.sum(axis=1)
surf = np.sqrt(hourly) * tide
rhythm = np.fft.rfft(tide)
```

Give the command one file or several:

    out/axischeck demo/surf.py

```text
demo/surf.py
   3  energy    (beach, hour=24, direction=24)  labelled
   4  exposure  (beach, direction=24)           labelled
   5  tide      (hour=24)                       labelled
   7  arriving  (beach, hour=24, direction=24)  checked
   8  share     (beach, hour=24, direction=24)  checked
   9  hourly    (beach, direction=24)           checked
  10  surf      ?                               DISAGREES
  11  rhythm    ?                               unknown: no rule for numpy.fft.rfft() on line 11

demo/surf.py:10:8: axes disagree: direction=24 is lined up with hour=24
    surf = np.sqrt(hourly) * tide
           ^^^^^^^^^^^^^^^^^^^^^^
    array:  beach  direction=24
    array:         hour=24

3 checked, 3 labelled, 1 unknown. The axes disagree.
```

Line 9 summed over hours where it meant directions, so line 10 multiplies directions by hours. Change it to `axis=2`, and the disagreement goes away.

## Read the report
- *Labelled* axes come from your comment, and are taken on trust.
- *Checked* axes follow from your labels, by rules that the checker knows.
- *Unknown* axes weren't checked, and the row says why. If you label that variable, checking goes on from there.
- A row titled `(expression)` is for code that couldn't be checked, and that no variable's row accounts for.

| Exit code | Meaning |
|-|-|
| 0 | Nothing disagrees, and nothing is unknown. |
| 1 | Axes disagree. |
| 2 | A file can't be read, isn't Python, or has a label that's miswritten or can't be used. |
| 3 | No disagreement was found, but some shapes are unknown. |

## Write labels
A label is one line. It goes beside its statement or above it. If the statement sets several variables, the label says which one it's for.

```python
import numpy as np

energy = np.load("energy.npy")  # axes: beach, hour=24, direction=24

# A single number has no axes.
gain = read_gain()  # axes: ()

# axes tide: hour
# axes wind: beach, hour
tide, wind = read_weather()

# A label on a known result is checked, so a sum over the wrong axis is caught on the spot.
hourly = energy.sum(axis=2)  # axes: beach, hour
peak = energy.max(axis=1, keepdims=True)  # axes: beach, hour=1, direction

# A function's body and its calls are both checked against its labels.
# axes return: beach
def daily(heights):  # axes: beach, hour
    return heights.mean(axis=1)

outlook = daily(hourly * tide * gain)
```

## What it follows
The checker follows axes through branches, loops and calls of the file's own labelled functions. It knows these operations, and src/catalog.stet lists every function. Anything else gives an unknown shape.
- Arithmetic, comparisons and functions that work item by item, such as `sqrt` and `where`
- Sums and other reductions, and `average`, `trapezoid`, `cumsum` and `diff`
- Indexing and slicing, to read or to store, and `take` and `take_along_axis`
- `.T`, `transpose`, `swapaxes`, `moveaxis`, `expand_dims`, `squeeze` and `broadcast_to`
- A `reshape` that only adds or drops axes of length 1, such as `tide.reshape(-1, 1)`
- `@`, `dot`, `tensordot`, `einsum`, `outer`, `concatenate` and `zeros(energy.shape)`

It also knows which axis an index belongs to. A *position* is a number that counts along an axis, such as `tide.argmax()` or the counter of `range(len(tide))`. A *mask* is an array of Bools, such as `tide > 0`. Using either on an axis with another name is a disagreement.

```python
lit = energy[:, tide > 0]         # This is (beach, hour, direction=24).
low = energy[:, tide.argsort()]   # An array of positions works too.
wrong = energy[:, :, tide > 0]    # This uses a mask along hour on direction.
for h, t in enumerate(tide):
    energy[:, :, h] *= t          # This uses a position along hour on direction.
```

NOTES.md has the exact rules for labels, positions, masks and reshapes.

## Limits
A file that passes may still be wrong. These are the limits to know about.

- A label in brackets, such as `# mean height (axes: beach, hour)`, is taken for prose.
- On a line with no code, only the first comment can be a label. So `# Tide in metres  # axes: hour` is taken for prose there.
- If you comment out a statement but leave the label above it, that label is for the next statement.
- A label that's wrapped after a comma is refused. If it's wrapped anywhere else, only its first line is read.
- A label beside one argument of a call that spans lines is for the call's result.
- A label for a module is refused. But `from scipy import signal` looks like the import of an array, so a label on it is trusted.
- A label on an unknown result is trusted. That includes a sum that has `where=` or `initial=`, and `np.stack([weights, weights])`.
- A value that has other axes than its label on some path is listed as unknown. But an unfamiliar call such as `x.ravel()`, between the paths' meeting and the label, hides that path.
- A call that passes anything to `*args` or `**kwargs` has no argument compared with its label. Nor has a call of a method, or of another file's function.
- A position loses its axis in any arithmetic but `+` or `-` of a known whole number. So `h // 3` and `h % 12` fit any axis, as do a written number, a counter from `range(24)` and a parameter labelled `()`.
- A position isn't caught as a slice's bound once it has been through something unknown, such as a list, a dict, an unfamiliar call or a `global` name.
- A mask or a position isn't compared if the same brackets hold an unknown index or a loaded array. So `energy[b, :, tide > 0]` is unknown if `b` is, and a label on it passes.
- Indexing by a loaded array is unknown, until you say what it holds with `astype(bool)` or `astype(int)`.
- Two selections or orderings of one axis aren't told apart, so `tide[day] + tide[~day]` and `tide + tide[order]` pass. Nor are two axes of one array that have the same name.
- What's stored into an array of positions isn't followed, so `order[0] = weights.argmax()` leaves `order` along the axis that it had.
- `zip(range(len(tide)), weights)` passes, though it walks hours beside directions.
- A function that keeps its axes, such as `cumsum` or `roll`, can't be caught working along the wrong one.
- A dtype that adds an axis, such as `dtype=(float, 24)`, is ignored.
- An axis with no length is taken to be longer than 1, and as long as any other of its name that has none. So `energy[open_beaches].reshape(n_beach, -1, 24)` passes, though NumPy would mix its beaches with its hours.
- After an array is reshaped in place, every array is unknown. But `setattr` is only noticed if `"shape"` is written out, in the call or in a variable. It's missed in a call with `*`, if it's assigned to another name, and as `__setattr__`.
- One character that isn't ASCII makes a very long line of data slow to check.

## What's proved
Each proof is about one rule, given the axes and numbers that the rule is handed. Getting those from your code, and carrying the answer to the report, is only tested.

- Arithmetic never lines up two axes with different names, whatever their lengths, and it keeps every name in its place. It's only refused for different names, or for given lengths that differ and aren't 1.
- If both sides are known, `+=` and a store never line up different names either, and the array that's changed keeps its axes.
- `@`, `dot`, `tensordot` and `concatenate` never pair axes with different names, and never refuse arrays whose axes fit. Each name that's left goes where NumPy puts it.
- In `einsum`, axes that have the same letter never have different names, and each that's kept goes to its letter's place.
- A sum works just when it's given different axes of the array, and it removes exactly those. With `keepdims` they stay, with their names and length 1.
- `.T`, `transpose`, `swapaxes`, `moveaxis`, `expand_dims` and `squeeze` put each axis where the code says, and accept just the axis numbers that are valid.
- A `reshape` that's followed keeps the array's longer axes unchanged and in order, and gives an axis with no name for each 1. It's followed just when the other lengths are the array's own.
- When indexing an array gives a known shape, each name is where NumPy puts it. It's only refused if an index doesn't fit the array, or if the arrays in the brackets can't be lined up.
- Indexing an array never gives a known shape if a mask, a position or a slice's bound belongs to an axis with another name, on any path. Nor does `take_along_axis` for its positions.
- Part of a mask still holds Bools, and part of an array of positions keeps their axis.
- Arithmetic, `@` and indexing never give a known shape from an unknown array or index, though a slice keeps its axis whatever its bounds are. A known function never gives one if an argument that decides its shape is unknown.
- Where two paths meet, a shape is only known if it's true on both, and a position on either keeps its axis. A value is only a mask, or an array of positions, if it's one on both. If its shape is unknown, a label on it is doubted unless the names fit the array on each path.
- Only a known array or number gets the verdict "checked". It matches its label just when their axes agree.
- Of two disagreements, the one that starts first is kept. A file's exit code is 0 just when its final findings have no disagreement and nothing unknown, and two files' codes only combine to 0 if both are 0.

## What's only tested
The proofs take NumPy's behavior from how we wrote it down, and nothing compares that with NumPy itself. Whatever isn't listed above is only tested, including these jobs:

- Reading Python, labels and `einsum`'s subscripts, and printing the report.
- Choosing the rule for each piece of code, passing it its arguments, and knowing which of those decide the shape. src/model.tests compares generated programs with a model that tells axes apart by their lengths.
- Telling which values are masks or positions, and which axis each belongs to.
- Following branches, loops, `try`, classes, lambdas and calls. test/paths.py has Python run 4,000 generated programs, and compares each shape that was called checked with what it really was.
- Listing what couldn't be checked, carrying a doubt about paths through later operations, and noticing a reshape in place.
- Never guessing an axis from a number that isn't known, as in `energy.shape[k:k + 1]`.
- Working out lengths, as for a slice, `diff` or `concatenate`, and choosing the axes when a call such as `sum()` gives none.
- Never running your code. Its reader is also in a sandbox, which denies it your files and the network.

## Finding your way in the code
| To change | Look in src/ at |
|-|-|
| How Python and labels are read | syntax, labels and slips |
| How statements, paths and calls are followed | checker, expressions, flow, functions, resizing and variables |
| What's known of a value | values, joining, kinds and positions |
| What an operation makes of values | arithmetic, brackets, catalog, numpy and taking |
| Where the axes go | axes, reshaping, slicing, selecting, products and einsum |
| What's reported | findings, gaps, misfits, report and main |

A module's tests are in the .tests file of its name, under a heading for each rule. Brackets are tested in slicing.tests and selecting.tests, the joining of paths in flow.tests, and the reading of names in scopes.tests. To check a change, run `stet prove --thorough` and then `stet test --thorough --scripts`.
