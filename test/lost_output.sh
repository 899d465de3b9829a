#!/bin/sh
# A plan that works mustn't exit with 0 if its report couldn't be written.
set -eu

if [ ! -w /dev/full ]; then
  echo "there is no /dev/full" > "$SKIP_FILE"
  exit 0
fi

printf 'saw 3 mm\nbar b\ncut 5 mm from b as x\n' > plan
"$PROGRAM" plan > out
code=0
"$PROGRAM" plan > /dev/full 2> error || code=$?
if [ "$code" != 3 ] || ! grep -qF "the output is incomplete" error; then
  echo "expected exit code 3, but got $code and: $(cat error)"
  exit 1
fi
