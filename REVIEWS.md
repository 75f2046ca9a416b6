# Reviews

## 2027-01-07, of 7ea2732
I read the program, and ran the built command on about 45 hand-written cases: labels and comments that resemble them, positions, masks, reshapes, paths and huge numbers. I also tried odd encodings and line ends, a link, a cut file, the same file twice, nesting around its limit, and very long lines. 30,000 generated programs and 630 files of Python's library gave no panic or hang. NumPy isn't installed, so the right answers below are worked out by hand.

Each example follows these lines:

```python
import numpy as np
energy = load()  # axes: beach, hour=24, direction=24
tide = load()  # axes: hour=24
weights = load()  # axes: direction=24
```

### Bugs
**1. A commented-out line gives its label to the next statement, so a mix-up passes.**

```python
# facing = np.load("by_hour.npy")  # axes: hour=24
facing = np.load("by_direction.npy")
surf = energy.sum(axis=2) * facing
```

- Right: `facing` and `surf` are unknown, with exit code 3, since the label was commented out along with its code. SPEC.md says that an unknown shape is never reported as checked.
- Seen: `facing (hour=24) labelled`, `surf (beach, hour=24) checked`, and exit code 0. It's the same if the commented-out line sets another variable.
- It also fails correct files. `# hourly = energy.sum(axis=2)  # axes: beach, hour` above `daily = energy.sum(axis=(1, 2))` gives "daily doesn't match its label" and exit code 1. Above a statement that has its own label, above `print(tide)`, or at the file's end, such a line has the whole file refused with exit code 2.

**2. `shape[k:k + 1]` is taken for the first axis when `k` isn't a known number.**

```python
grid = energy.sum(axis=0)
k = grid.ndim - 1
total = np.zeros(grid.shape[k:k + 1])
surf = total + tide
```

- Right: `k` is 1, so `total` is (direction=24) and the last line disagrees. Calling both unknown would do too, as for `np.zeros(grid.shape[k])`. NOTES.md's rule 4 says that slicing never moves a name to the wrong axis.
- Seen: `total` and `surf` are both `(hour=24) checked`, with exit code 0. The correct `total + weights` disagrees. A loop's counter or a parameter labelled `()` does the same as this `k`.

**3. One character that isn't ASCII makes a long line of data take minutes.** Add the line that this prints, which is 590 KB:

```python
print("table =", {"Bondi 151°E": [round(i * .37 % 9, 3) for i in range(100_000)]})
```

- Right: about 1.5 s, which is what it takes with the key `"Bondi"`.
- Seen: 122 s, for the same report. With 20,000 numbers it's 5.0 s against 0.3 s.

### For the owner to decide
Each of these lets a mix-up through with no warning. I saw each, and don't count them as bugs.

README.md and NOTES.md don't warn of these:
- A label beside one argument of a call that spans lines is taken for the call's result. With `load(),  # axes: hour=24` as the last argument of `surf = np.einsum("bhd,h->bd", energy, ...)`, `surf` is labelled (hour=24), and `surf * tide` is checked.
- `for h, w in zip(range(len(tide)), weights)` passes, though it disagrees with `np.arange` in place of `range`.
- `np.zeros(len(tide), dtype=(float, 24))` is checked as (hour=24), though NumPy gives it two axes.

They give or imply these limits. The first three are exceptions to rules 8 and 10, which say "never":
- Positions lose their axis in everyday code, and then fit any. For `h` along hour, `energy[:, :, (h + 1) % 24]` and `energy[:, :, :min(h, 5)]` are checked. So is `energy[:, :, h]` if `h` comes from `range(24)` or `range(len(tide) - 1, -1, -1)`, or is a parameter labelled `()` that's given `tide.argmax()`.
- `energy[:, :, np.sort(tide.argsort()[-3:]).astype(int)]` is checked as (beach, hour=24, hour=3).
- After `order = tide.argsort()` and `order[0] = weights.argmax()`, `tide[order]` is checked.
- A label hides a wrong mask beside an unknown index, as on `energy[loaded, :, tide > 0]`. It also hides `weights` being passed to a method's parameter that's labelled `hour`.
- `tide[day] + tide[~day]` and `tide + tide[order]` are checked, and so is `energy[open_beaches].reshape(n_beach, -1, 24)`, which is an open question in NOTES.md.
- `np.roll(energy, tide.argmax(), axis=2)` and `cumsum` along the wrong axis are checked, and so is `table.T + table` for a table of (hour, hour).

## 2027-01-07, of 96120b5
The code is the same as above, so that review's bugs still stand. I looked where it didn't, with about 90 hand-written cases: wrapped and misplaced labels, the file's own functions, classes and scopes, doubt between paths, and the less usual arguments of known functions. These gave nothing wrong:
- The command line: a folder, a missing file among good ones, odd names, a pipe, a full disk, 3,000 files, and a file named `ast.py`.
- 26 kinds of large file of up to 10 MB, such as tables of data, long strings, 20,000 functions and 18 nested loops. None took over 7 s.
- 10,000 generated programs with no reshape. Each got the same report as from 46f529f, as the ticket asks.

NumPy isn't installed, so the right answers are worked out by hand. Each example follows the same four lines as above, except in bug 2.

### Bugs
**1. A label that's wrapped after a comma loses its second line, so a mix-up passes.**

```python
swell = np.load("swell.npy")  # axes: beach, hour=24,
                              #       direction=24
surf = swell * tide
```

- Right: `surf` lines up direction with hour, so it disagrees. Refusing the label would do too, as happens if its axes are in parentheses. NOTES.md's rule 6 says that a label is never silently ignored.
- Seen: `swell (beach, hour=24) labelled`, `surf (beach, hour=24) checked`, and exit code 0. The correct `swell * weights` disagrees. A label that's wrapped above its statement loses its second line too.

**2. A heading that lists the file's axes makes an array of `np`, so a wrong sum passes.** This is the whole file:

```python
# Axes: beach, hour, direction

import numpy as np
energy = load()  # axes: beach, hour=24, direction=24
tide = load()  # axes: hour=24
hourly = np.sum(energy, axis=1)  # axes: beach, hour
surf = hourly * tide
```

- Right: `hourly` is (beach, direction=24) and doesn't match its label, as is reported without the heading. Refusing the heading would do too. A label is for the next statement, but NumPy itself can't be an array.
- Seen: `np (beach, hour, direction) labelled`, `hourly (beach, hour) labelled`, `surf (beach, hour=24) checked`, and exit code 0. A correct `np.sum(energy, axis=2)` with no label is unknown.

**3. A label on `*args` is trusted in the function, but calls aren't compared with it.**

```python
# axes return: hour=24
def blend(*members):  # axes: member, hour=24
    return np.mean(members, axis=0)
surf = blend(weights, weights) * tide
```

- Right: the members are by direction, so the call disagrees. Calling it unknown would do too, as for `blend([weights, weights])` when the parameter has no `*`, and so would refusing the label. README.md says that calls of the file's own labelled functions are followed.
- Seen: `surf (hour=24) checked` and exit code 0, just as for `blend(tide, tide)`. A label on `**kwargs` isn't compared either.

**4. An unfamiliar call between the paths' meeting and a label hides the path that's wrong.**

```python
x = tide
if ready:
    x = weights
y = x.ravel()  # axes: hour=24
surf = y * tide
```

- Right: the value is also listed as unknown, with exit code 3. NOTES.md says that it is "if anything but arithmetic comes between the paths' meeting and the label", and that's what `x.copy()`, `x[:]` and `x.reshape(-1)` give.
- Seen: `surf (hour=24) checked`, nothing unknown, and exit code 0. `x.flatten()`, `np.gradient(x)`, `smooth(x)` and `np.array([x])` hide it too.

### For the owner to decide
I saw each of these exit with 0, and don't count them as bugs.
- A label in brackets is taken for prose, and neither used nor refused. So `hourly = energy.sum(axis=1)  # mean height (axes: beach, hour)` passes, as it does with `# (axes: beach, hour)` or `# axes = [beach, hour]`. Rule 6 could be read as ruling this out.
- README.md says that a label on a result catches a sum over the wrong axis. But one more argument makes the sum unknown, and then the label is trusted, as in `energy.sum(axis=1, where=energy > 0)  # axes: beach, hour`. So it is with `initial=0`, and with `out=` or `where=` when `tide` and `weights` are combined.
- A call that passes anything to `*args` or `**kwargs` has none of its arguments compared. If `scale(x, **options)` labels `x` as hour, `y = scale(weights, fast=True)  # axes: hour=24` passes.
- A label is trusted on something that's plainly made of other axes: `np.stack([weights, weights])  # axes: member, hour`, `np.array([tide, weights])` with that label, or `return [w * 2 for w in weights]` under `# axes return: hour`.
- A class's `tide: np.ndarray  # axes: hour=24` isn't compared with `self.tide = weights` in its methods.
- Two parameters that are both labelled `hour` may be given `tide` and `tide[:12]`, though the function adds them.
- Counting from the end loses a position's axis, as README.md implies. So `energy[:, :, -len(tide):]` is checked.
