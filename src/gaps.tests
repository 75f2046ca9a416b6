// When code that couldn't be checked is listed as `(expression)`.
import server/scenarios { CommandResult }
import ./helpers { findings_for, verdict_on }
import ./main { report_on, run_on }

// --- Known axes that meet something unknown ---

test "a combination that no variable holds isn't passed over" {
  expect verdict_on("(expression)", "print(tide * gain)") == "unknown"
  expect findings_for("print(tide * 2)").outcome() == :all_known
  expect findings_for("x = tide * gain  # axes: hour").outcome() == :all_known
}

test "an unfamiliar operation on a labelled array is listed, even if its result is dropped" {
  code = each(
    "np.copyto(tide, weights)",
    "np.add(tide, weights, out=tide)",
    "tide.put(0, 1)",
    "blend(by=[[tide]])",
    "blend(zip(energy, energy))",
    "np.copyto(*(tide, weights))",
    "blend(tide, **options)",
    "assert np.allclose(tide, weights)",
    "assert 0 < tide < weights",
    "print(gain.dot(tide))",
    "print(gain[tide > 0])",
    "np.save('out', energy.reshape(-1, 24))",
    "@cached\ndef show(): pass\nshow(tide)",
  )
  expect verdict_on("(expression)", code) == "unknown"
  expect findings_for(code).outcome() == :some_unknown
}

test "printing or saving arrays combines nothing" {
  code = each(
    "print(tide, weights, sep='')",
    "np.savez('out', tide=tide, weights=weights)",
    "log(f'\{tide} \{weights!r}')",
    "log(tide.max(), len(weights))",
    "if tide is not None: pass",
  )
  expect findings_for(code).outcome() == :all_known
}

test "a report never says that an unknown shape was checked" with scenarios {
  code = """
    tide = load()  # axes: hour
    weights = load()  # axes: direction
    low = -tide
    import numpy as np; np.copyto(tide, weights)
    """
  expected = """
    copy.py
      1  tide          (hour)       labelled
      2  weights       (direction)  labelled
      3  low           (hour)       checked
      4  (expression)  ?            unknown: no rule for numpy.copyto() on line 4

    1 checked, 2 labelled, 1 unknown. No disagreement found, but what's unknown isn't checked.

    """
  expect run_on([("copy.py", code)], "copy.py") == CommandResult { exit_code: 3, stdout: expected }
}

// --- Arrays inside something else ---

test "putting arrays in a list or a dict doesn't hide them" {
  code = each(
    "Frame(\{'tide': tide, 'weights': weights}).save()",
    "pair = [tide, weights]\nnp.copyto(*pair)",
    "pair = []\nif a: pair = [tide]\nblend(pair)",
    "nested = (1, [tide])\nblend(nested[1])",
    "blend(row for row in energy)",
    "saved = \{}\nsaved['a'], saved['b'] = tide, weights\nprint(saved['a'] * saved['b'])",
    "def f(self):\n self.a, self.b = tide, weights\n np.copyto(self.a, self.b)",
  )
  expect verdict_on("(expression)", code) == "unknown"
  expect findings_for("saved = \{'a': tide}\nsaved['b'] = weights").outcome() == :all_known
}

test "hours and directions don't pass when they meet inside something else" {
  code = each(
    "np.savetxt('out.csv', [tide, weights])",
    "saved = \{}\nsaved['a'], saved['b'] = tide, weights\nprint(sum(saved.values()))",
    "def show(*parts): print(sum(parts))\nshow(tide, weights)",
    "for (h, t), w in zip(enumerate(tide), weights): print(t * w)",
  )
  expect findings_for(code).outcome() != :all_known
}

test "however two arrays are packed, no call that may combine them passes" {
  packing = each(
    "p = [tide, weights]\nUSE",
    "p = tide, weights\nUSE",
    "p = [[t for t in tide], [w for w in weights]]\nUSE",
    "p = \{}\np['a'], p['b'] = tide, weights\nUSE",
    "p = \{}\nq = p\nq['a'], q['b'] = tide, weights\nUSE",
    "p = \{}\ndef fill(): p['a'], p['b'] = tide, weights\nfill()\nUSE",
    "def f(self):\n self.a, self.b = tide, weights\n p = self\n USE",
    "n, *p = 1, [tide, weights]\nUSE",
    "def f(*p): USE\nf(tide, weights)",
    "def f(**p): USE\nf(a=tide, b=weights)",
    "def f(): return tide, weights\nUSE_RESULT",
  )
  for call in ["blend(p)", "print(sum(p))", "p.blend()", "np.save('out', p)"] {
    code = packing.replace("USE_RESULT", call.replace("p)", "f())").replace("p.b", "f().b"))
    expect findings_for(code.replace("USE", call)).outcome() == :some_unknown
  }
}

test "once an array is in a dict, passing the dict is listed" with scenarios {
  code = """
    saved = \{}
    saved["tide"] = tide
    plot(saved)
    """
  expected = """
    surf.py
      2  energy         (beach, hour=24, direction=24)  labelled
      3  tide           (hour=24)                       labelled
      4  weights        (direction=24)                  labelled
      5  saved          -                               not an array
      6  saved['tide']  (hour=24)                       checked
      7  (expression)   ?                               unknown: no rule for plot() on line 7

    1 checked, 3 labelled, 1 unknown. No disagreement found, but what's unknown isn't checked.

    """
  expect report_on(code) == CommandResult { exit_code: 3, stdout: expected }
}

// --- Unknown values that meet each other ---

test "unknown values that meet are only listed if the file would pass otherwise" {
  expect verdict_on("(expression)", "from data import a, b\nprint(a * b)") == "unknown"
  expect verdict_on("(expression)", "a = load()\nprint(a * b)") == "missing"
  expect findings_for("x = a * b  # axes: hour").outcome() == :all_known
  expect findings_for("if __name__ == '__main__': np.seterr(all=mode)").outcome() == :all_known
}

test "only the first place where unknown values meet is listed" with scenarios {
  code = """
    from tides import high, low
    print(high * low)
    print(high + low)
    """
  expected = """
    surf.py
      2  energy        (beach, hour=24, direction=24)  labelled
      3  tide          (hour=24)                       labelled
      4  weights       (direction=24)                  labelled
      6  (expression)  ?                               unknown: no rule for arithmetic on something that isn't a labelled array on line 6

    0 checked, 3 labelled, 1 unknown. No disagreement found, but what's unknown isn't checked.

    """
  expect report_on(code) == CommandResult { exit_code: 3, stdout: expected }
}
