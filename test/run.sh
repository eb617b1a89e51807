#!/bin/sh
# Runs the built program, $PROGRAM, on the odd things that a real folder can hold.
set -eu

mkdir in out
latin1_name=$(printf 'site \260')
printf 'specimen A\nstep NRM\nline L: mask 1\n' > elsewhere
cp elsewhere "in/$latin1_name"
mkfifo in/pipe

# A link out of the folder can't be read, so nothing is written.
ln -s ../elsewhere in/link
code=0
"$PROGRAM" in out 2> errors || code=$?
test "$code" = 2
grep -qF '"in/link": access is denied' errors
test -z "$(ls -A out)"
rm in/link

code=0
"$PROGRAM" in out > printed 2> errors || code=$?
test "$code" = 1
grep -qF '1 specimen converted, 0 rejected, 1 file skipped' printed
grep -q '^pipe: skipped' out/report.txt
printf 'specimen A\nstep NRM\nline L: steps NRM\n' | diff - "out/converted/$latin1_name"
cmp elsewhere "in/$latin1_name"

code=0
"$PROGRAM" in out 2> errors || code=$?
test "$code" = 2
grep -qF 'OUT has to be a new or empty folder' errors

"$PROGRAM" --help | grep -qF 'usage: demag-ranges [options] LEGACY OUT'

# Of hidden names, only files with specimens count, and links that lead to them inside the folder.
mkdir hidden hidden/.store
cp elsewhere hidden/.git
cp elsewhere hidden/.store/site
ln -s .store/site hidden/.relative
ln -s "$PWD/hidden/.store/site" hidden/.absolute
mkfifo hidden/.pipe
count=0
for target in nowhere ../nowhere "$PWD/nowhere" ../elsewhere .git/below .store . .. .pipe; do
  count=$((count + 1))
  ln -s "$target" "hidden/.link$count"
done
ln -s .loop hidden/.loop

"$PROGRAM" hidden found > printed 2> errors
test "$(cat printed errors)" = '3 specimens converted, 0 rejected'
test "$(ls -A found/converted | LC_ALL=C sort | tr '\n' ' ')" = '.absolute .git .relative '

# A hidden link may give LEGACY's full path by way of a linked folder.
mkdir -p disk/in/.store
ln -s disk lab
cp elsewhere disk/in/a.txt
cp elsewhere disk/in/.store/b.txt
ln -s "$(pwd -P)/lab/in/.store/b.txt" lab/in/.b.txt
test "$("$PROGRAM" lab/in linked 2>&1)" = '2 specimens converted, 0 rejected'
cmp linked/converted/a.txt linked/converted/.b.txt

# If LEGACY is named another way, it can't be told whether that link leaves.
code=0
"$PROGRAM" disk/in unsure > printed 2> errors || code=$?
test "$code" = 1
test ! -s errors
grep -qxF ".b.txt: skipped, because it's a link that may lead out of LEGACY" unsure/report.txt

# A file whose name isn't UTF-8 takes decisions, which can't come from LEGACY by way of a link.
mkdir gapped
printf 'specimen A\nstep 100 \260C\nline L: mask 0\n' > "gapped/$latin1_name"
printf 'file %s\nspecimen A\nline L: steps 100 \260C\n' "$latin1_name" > choices
test "$("$PROGRAM" gapped decided --decisions choices)" = '1 specimen converted, 0 rejected, 1 fit decided'
LC_ALL=C sed '/^#/d; /^$/d' decided/decisions.txt | cmp - choices

mv choices gapped/.choices
ln -s gapped/.choices choices
for unusable in choices hidden; do
  code=0
  "$PROGRAM" gapped refused --decisions "$unusable" 2> errors || code=$?
  test "$code" = 2
  test ! -e refused
done

code=0
"$PROGRAM" gapped refused --decisions nowhere/choices 2> errors || code=$?
test "$code" = 2
test "$(cat errors)" = 'demag-ranges: "nowhere/choices": no such file or folder'
