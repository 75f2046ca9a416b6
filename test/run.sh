#!/bin/sh
# Tests the output and exit codes of the built program, $PROGRAM. It runs in an empty folder.
set -eu

# Runs the program, saves what it prints in the file out, and checks its exit code.
expect_exit() {
  expected_code=$1
  shift
  code=0
  "$PROGRAM" "$@" > out 2>&1 || code=$?
  if [ "$code" != "$expected_code" ]; then
    echo "$*: expected exit code $expected_code, but got $code: $(tail out)"
    exit 1
  fi
}

expect_text() {
  grep -qF -- "$1" out || { echo "expected '$1', but got: $(tail out)"; exit 1; }
}

cat > surf.py <<'END'
energy = load()  # axes: beach, hour=24, direction=24
tide = load()  # axes: hour=24
surf = energy * tide
END
expect_exit 1 surf.py
expect_text 'surf.py:3:8: axes disagree: direction=24 is lined up with hour=24'

# The code is only read. If it ran, it would leave a file, or end the parser's process.
printf 'import os\nopen("ran", "w")\nos._exit(9)\n' > hostile.py
expect_exit 0 hostile.py
test ! -e ran

expect_exit 2 missing.py
expect_text 'no such file or folder'

expect_exit 0 --help
expect_text '# axes:'
