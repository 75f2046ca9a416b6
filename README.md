# Forecast Axis Checker

Follows named axes through NumPy code, and catches sums and combinations that use the wrong one, even when the sizes match. It reads the code with Python's `ast` and `tokenize`, and never runs it.

Building it needs Python 3.11 or later and a C compiler, but not NumPy. Keep the folder that's built beside the program.

    stet release -o out/axischeck
    out/axischeck demo/surf.py

```text
demo/surf.py
   3  energy    (beach, hour=24, direction=24)  labelled
   4  exposure  (beach, direction=24)           labelled
   5  tide      (hour=24)                       labelled
   7  arriving  (beach, hour=24, direction=24)  checked
   8  share     (beach, hour=24, direction=24)  checked
   9  hourly    (beach, direction=24)           checked
  10  surf      ?                               DISAGREES
  11  rhythm    ?                               unknown: no rule for numpy.fft.rfft() on line 11

demo/surf.py:10:8: axes disagree: direction=24 is lined up with hour=24
    surf = np.sqrt(hourly) * tide
           ^^^^^^^^^^^^^^^^^^^^^^
    array:  beach  direction=24
    array:         hour=24

3 checked, 3 labelled, 1 unknown. The axes disagree.
```

Line 9 summed over hours where it meant directions. *Labelled* axes are taken on trust, *checked* ones follow from labels by known rules, and *unknown* ones weren't checked.

| Exit code | Meaning |
|-|-|
| 0 | Nothing disagrees, and nothing is unknown |
| 1 | Axes disagree |
| 2 | A file can't be read, isn't Python, or has a label that can't be used |
| 3 | No disagreement was found, but some shapes are unknown |

## Labels
A label goes on its statement's line, or above it. Lengths are optional.

```python
import numpy as np

energy = np.load("energy.npy")  # axes: beach, hour=24, direction=24
gain = read_gain()  # axes: ()

# axes tide: hour
# axes wind: beach, hour
tide, wind = read_weather()

# A label on a result is checked, so a sum over the wrong axis is caught on the spot.
hourly = energy.sum(axis=2)  # axes: beach, hour
peak = energy.max(axis=1, keepdims=True)  # axes: beach, hour=1, direction

# axes return: beach
def daily(heights):  # axes: beach, hour
    return heights.mean(axis=1)

outlook = daily(hourly * tide * gain)
```

A label on an unknown result is trusted, which lets checking go on after an unfamiliar operation.

## What it knows
- Arithmetic, comparisons and item-by-item functions such as `sqrt`, `maximum` and `where`
- Sums and other reductions, with `axis` and `keepdims`, and `average`, `trapezoid`, `cumsum` and `diff`
- Numbers, slices, `None` and `...` in brackets, to read or to store
- `.T`, `transpose`, `swapaxes`, `moveaxis`, `expand_dims`, `squeeze` and `broadcast_to`
- `@`, `dot`, `tensordot`, `einsum`, `outer`, `concatenate` and `zeros(energy.shape)`
- Branches, loops, and calls of the file's own labelled functions

src/numpy.stet has the full list. Anything else is unknown, including `reshape` and indexing by an array.

## What's proved
- When two arrays are stretched together, axes with different names never match, whatever their lengths, and every name stays in its place. They're only refused for different names, or for given lengths that differ and aren't 1.
- A sum over one axis works if the array has that axis, and removes exactly that one. A sum over several leaves just the others, in order. With `keepdims`, the summed axes stay, with their names and length 1, and the rest don't change.
- When `transpose` accepts an order, each axis goes where that order says.
- Arithmetic and `@` never give a known shape from an unknown operand, and nor does indexing from an unknown array or index. (A slice keeps its axis whatever its bounds are.) An unknown value's verdict is never "checked". An array never matches a label that has a different name in any place, or another number of axes.
- Of two disagreements, the one that starts first is kept. A file's exit code is 0 just when no disagreement and no unknown verdict was recorded.

Those proofs are about the rules. Reading Python and labels, choosing the rule for each piece of code, following branches, loops and calls, and printing are only tested. So are slices, products and the other functions. One test compares generated programs with a model that tells axes apart by their lengths. None compares with NumPy itself.
