#!/bin/sh
# Runs the built program, $PROGRAM, on the odd things that a real folder can hold.
set -eu

mkdir in out
latin1_name=$(printf 'site \260')
printf 'specimen A\nstep NRM\nline L: mask 1\n' > elsewhere
cp elsewhere "in/$latin1_name"
ln -s ../elsewhere in/link
mkfifo in/pipe

code=0
"$PROGRAM" in out > printed 2> errors || code=$?
test "$code" = 1
grep -qF '1 specimen converted, 0 rejected, 2 files skipped' printed
grep -q '^link: skipped' out/report.txt
grep -q '^pipe: skipped' out/report.txt
printf 'specimen A\nstep NRM\nline L: steps NRM\n' | diff - "out/converted/$latin1_name"
cmp elsewhere "in/$latin1_name"

code=0
"$PROGRAM" in out 2> errors || code=$?
test "$code" = 2
grep -qF 'OUT has to be a new or empty folder' errors

"$PROGRAM" --help | grep -qF 'usage: demag-ranges LEGACY OUT'
