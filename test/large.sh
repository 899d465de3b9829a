#!/bin/sh
# Runs the built program, $PROGRAM, on plans with far more branches than could be followed singly.
set -eu

# Writes a plan with $1 retests, one after another or, if $2 is "nested", each inside the last.
# If $2 is "treated", each retest also treats the bar, with two treatments in turn.
write_plan() {
  awk -v count="$1" -v shape="$2" 'BEGIN {
    print "saw 3 mm\nbar b\ntreatments a0, a1\ntest t\nlength at least 1 mm\ndestroys"
    printf "condition %s\nend\n", shape == "treated" ? "any" : "untreated"
    for (i = 0; i < count; i++) {
      printf "cut 10 mm from b as x%d\nrun t on x%d\nif failed\n", i, i
      printf "cut %.3f mm from b as y%d\nrun t on y%d\n", 20 + i / 1000, i, i
      if (shape == "treated") printf "apply a%d to b\n", i % 2
      if (shape != "nested") print "end"
    }
    if (shape == "nested") for (i = 0; i < count; i++) print "end"
  }' > plan
}

# Writes a plan with $1 blanks, each with a retest. They come one after another or, if $2 is
# "nested", each is cut from the last, inside its retest.
write_blanks() {
  awk -v count="$1" -v shape="$2" 'BEGIN {
    print "saw 3 mm\nbar b\ntreatments a\ntest t\nlength 55 mm\ndestroys\ncondition any\nend"
    for (i = 0; i < count; i++) {
      parent = shape == "nested" && i > 0 ? "k" (i - 1) : "b"
      printf "cut enough from %s as k%d\napply a to k%d\n", parent, i, i
      printf "cut 55 mm from k%d as x%d\nrun t on x%d\nif failed\n", i, i, i
      printf "cut 55 mm from k%d as y%d\nrun t on y%d\n", i, i, i
      if (shape != "nested") print "end"
    }
    if (shape == "nested") for (i = 0; i < count; i++) print "end"
  }' > plan
}

# Checks the plan, with any further arguments, for an exit code and a piece of output.
expect_run() {
  expected_code=$1
  expected_text=$2
  shift 2
  code=0
  "$PROGRAM" plan "$@" > out || code=$?
  if [ "$code" != "$expected_code" ] || ! grep -qF -- "$expected_text" out; then
    echo "expected exit code $expected_code and '$expected_text', but got $code and:"
    head -c 500 out
    exit 1
  fi
}

# The numbers of all the plan's `run` lines that have an `if failed`.
every_failure() { awk '/^if failed/ { printf "%s%d", comma, NR - 1; comma = "," }' plan; }

# Each round takes 36 mm and i/1000 more, and the last piece saves a saw's width.
write_plan 10000 flat
expect_run 0 "Shortest bar: 409992 mm."
expect_run 1 "The plan has 1 problem." --bar 409991.999
expect_run 0 "409992 mm = 349995 mm in pieces" --failed "$(every_failure)"
expect_run 1 "29.998 mm left of the bar" --bar 409991.999 --failed "$(every_failure)"
expect_run 1 "Incomplete. Cuts left out: 19999 of 20000." --bar 20 --failed "$(every_failure)"
[ "$(tail -n 20000 out | head -n 1)" = "Problems on this branch:" ]

write_plan 500 nested
expect_run 0 "Shortest bar: 18121.75 mm."
expect_run 1 "can't cut y499 from b" --bar 18121.749

# The last treatment needs some of the bar to be left behind the last piece and its saw cut.
write_plan 1000 treated
expect_run 0 "Shortest bar: 36499.501 mm."
expect_run 1 "can't apply a1 to b" --bar 36499.5

# Each blank takes 113 mm and a saw's width, apart from the last.
write_blanks 1000 flat
expect_run 0 "Shortest bar: 115997 mm."
expect_run 1 "Blank k999 at line 8001: 113 mm, needed when t fails at line 8004." --bar 115996.999

write_blanks 1000 nested
expect_run 0 "Blank k0 at line 9: 115997 mm, needed when t fails at line 12."
expect_run 0 "Blank k999 at line 7002: 113 mm, needed when t fails at line 7005."
expect_run 0 "115997 mm = 110000 mm in pieces" --failed "$(every_failure)"
