#!/bin/sh
# Checks a file of 100,000 lines, with a long sum, a long elif and a disagreement on its last line.
set -eu

awk 'BEGIN {
  print "import numpy as np"
  print "v0 = load()  # axes: beach, hour=24, direction=24"
  print "tide = load()  # axes: hour=24"
  for (i = 1; i <= 20000; i++) {
    print "v" i " = v" i - 1 " / v" i - 1 ".sum(axis=1, keepdims=True)  # axes: beach, hour, direction"
    print "if v" i ".max() > 1:"
    print "    for h in range(24):"
    print "        v" i "[:, h] *= tide[h]"
    print "def f" i "(): return v" i "[0].T"
  }
  printf "total = tide"
  for (i = 0; i < 2000; i++) printf " + tide"
  print "\nif mode == 0: pass"
  for (i = 1; i < 500; i++) print "elif mode == " i ": total = total * " i
  print "wrong = v20000 * total"
}' > large.py

code=0
"$PROGRAM" large.py > out || code=$?
test "$code" = 1
grep -qF 'large.py:100505:9: axes disagree: direction=24 is lined up with hour=24' out
tail -n 1 out | grep -qF '80500 checked, 2 labelled, 0 unknown.'
