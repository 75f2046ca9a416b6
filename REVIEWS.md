# Reviews

## 2027-01-07, of 7ea2732
I read the program, and ran the built command on about 45 hand-written cases: labels and comments that resemble them, positions, masks, reshapes, paths and huge numbers. I also tried odd encodings and line ends, a link, a cut file, the same file twice, nesting around its limit, and very long lines. 30,000 generated programs and 630 files of Python's library gave no panic or hang. NumPy isn't installed, so the right answers below are worked out by hand.

Each example follows these lines:

```python
import numpy as np
energy = load()  # axes: beach, hour=24, direction=24
tide = load()  # axes: hour=24
weights = load()  # axes: direction=24
```

### Bugs
**1. A commented-out line gives its label to the next statement, so a mix-up passes.**

```python
# facing = np.load("by_hour.npy")  # axes: hour=24
facing = np.load("by_direction.npy")
surf = energy.sum(axis=2) * facing
```

- Right: `facing` and `surf` are unknown, with exit code 3, since the label was commented out along with its code. SPEC.md says that an unknown shape is never reported as checked.
- Seen: `facing (hour=24) labelled`, `surf (beach, hour=24) checked`, and exit code 0. It's the same if the commented-out line sets another variable.
- It also fails correct files. `# hourly = energy.sum(axis=2)  # axes: beach, hour` above `daily = energy.sum(axis=(1, 2))` gives "daily doesn't match its label" and exit code 1. Above a statement that has its own label, above `print(tide)`, or at the file's end, such a line has the whole file refused with exit code 2.

**2. `shape[k:k + 1]` is taken for the first axis when `k` isn't a known number.**

```python
grid = energy.sum(axis=0)
k = grid.ndim - 1
total = np.zeros(grid.shape[k:k + 1])
surf = total + tide
```

- Right: `k` is 1, so `total` is (direction=24) and the last line disagrees. Calling both unknown would do too, as for `np.zeros(grid.shape[k])`. NOTES.md's rule 4 says that slicing never moves a name to the wrong axis.
- Seen: `total` and `surf` are both `(hour=24) checked`, with exit code 0. The correct `total + weights` disagrees. A loop's counter or a parameter labelled `()` does the same as this `k`.

**3. One character that isn't ASCII makes a long line of data take minutes.** Add the line that this prints, which is 590 KB:

```python
print("table =", {"Bondi 151°E": [round(i * .37 % 9, 3) for i in range(100_000)]})
```

- Right: about 1.5 s, which is what it takes with the key `"Bondi"`.
- Seen: 122 s, for the same report. With 20,000 numbers it's 5.0 s against 0.3 s.

### For the owner to decide
Each of these lets a mix-up through with no warning. I saw each, and don't count them as bugs.

README.md and NOTES.md don't warn of these:
- A label beside one argument of a call that spans lines is taken for the call's result. With `load(),  # axes: hour=24` as the last argument of `surf = np.einsum("bhd,h->bd", energy, ...)`, `surf` is labelled (hour=24), and `surf * tide` is checked.
- `for h, w in zip(range(len(tide)), weights)` passes, though it disagrees with `np.arange` in place of `range`.
- `np.zeros(len(tide), dtype=(float, 24))` is checked as (hour=24), though NumPy gives it two axes.

They give or imply these limits. The first three are exceptions to rules 8 and 10, which say "never":
- Positions lose their axis in everyday code, and then fit any. For `h` along hour, `energy[:, :, (h + 1) % 24]` and `energy[:, :, :min(h, 5)]` are checked. So is `energy[:, :, h]` if `h` comes from `range(24)` or `range(len(tide) - 1, -1, -1)`, or is a parameter labelled `()` that's given `tide.argmax()`.
- `energy[:, :, np.sort(tide.argsort()[-3:]).astype(int)]` is checked as (beach, hour=24, hour=3).
- After `order = tide.argsort()` and `order[0] = weights.argmax()`, `tide[order]` is checked.
- A label hides a wrong mask beside an unknown index, as on `energy[loaded, :, tide > 0]`. It also hides `weights` being passed to a method's parameter that's labelled `hour`.
- `tide[day] + tide[~day]` and `tide + tide[order]` are checked, and so is `energy[open_beaches].reshape(n_beach, -1, 24)`, which is an open question in NOTES.md.
- `np.roll(energy, tide.argmax(), axis=2)` and `cumsum` along the wrong axis are checked, and so is `table.T + table` for a table of (hour, hour).
