#!/bin/sh
# Runs the built program, $PROGRAM, with --subfolders, on the odd things that a real tree can hold.
set -eu

printf 'specimen A\nstep NRM\nline L: mask 1\n' > elsewhere
printf 'specimen A\nstep NRM\nline L: steps NRM\n' > expected

# A link may lead anywhere in LEGACY. One to a folder isn't followed, and an empty folder isn't counted.
mkdir -p in/a/b in/c in/empty/too in/.store
cp elsewhere in/c/core
cp elsewhere in/.store/core
for name in .up up; do ln -s ../../c/core "in/a/b/$name"; done
ln -s "$PWD/in/c/core" in/a/.absolute
ln -s ../.store/core in/a/stored
ln -s ../c in/a/sibling
ln -s .. in/a/top
mkfifo in/a/pipe in/a/.pipe
count=0
for target in nowhere ../../../elsewhere ../../../in/c/core "$PWD/elsewhere" ../../c ../.. ../../..; do
  count=$((count + 1))
  ln -s "$target" "in/a/b/.link$count"
done

code=0
"$PROGRAM" in out --subfolders > printed 2> errors || code=$?
test "$code" = 1
test ! -s errors
test "$(ls -A out/converted | LC_ALL=C sort | tr '\n' ' ')" = 'a-.absolute a-b-.up a-b-up a-stored c-core '
for file in out/converted/*; do cmp expected "$file"; done
diff - out/report.txt <<'END'
5 specimens converted, 0 rejected, 3 files skipped

a/pipe: skipped, because it isn't an ordinary file

a/sibling: skipped, because it's a folder

a/top: skipped, because it's a folder
END

# A link out of LEGACY can't be read, whether it's to a file or a folder, so nothing is written.
for target in ../../elsewhere ../..; do
  ln -s "$target" in/a/link
  code=0
  "$PROGRAM" in refused --subfolders 2> errors || code=$?
  test "$code" = 2
  grep -qF '"in/a/link": access is denied' errors
  test ! -e refused
  rm in/a/link
done

# A file takes decisions though its folder's name isn't UTF-8, and ends in a space.
latin1_name=$(printf 'site \260 ')
mkdir -p "gapped/$latin1_name"
printf 'specimen A\nstep NRM\nline L: mask 0\n' > "gapped/$latin1_name/core"
printf 'file %s/core\nspecimen A\nline L: drop\n' "$latin1_name" > choices
test "$("$PROGRAM" gapped decided --subfolders --decisions choices)" = '1 specimen converted, 0 rejected, 1 fit decided'
LC_ALL=C sed '/^#/d; /^$/d' decided/decisions.txt | cmp - choices
test -f "decided/converted/$latin1_name-core"

# However deep a file lies, it's converted to the same bytes, under a name that the disk can hold.
fits=$(printf 'site/%.0s' $(seq 50))
deep=$(printf 'site/%.0s' $(seq 700))
mkdir -p "tall/$deep"
cp elsewhere "tall/${fits}a.txt"
cp elsewhere "tall/${deep}a.txt"
test "$("$PROGRAM" tall flat --subfolders)" = '2 specimens converted, 0 rejected, 1 file renamed'
usual=$(printf %s "${fits}a.txt" | tr / -)
test "${#usual}" = 255
cmp expected "flat/converted/$usual"
cmp expected "flat/converted/1~${usual#si}"
grep -qF "${deep}a.txt: converted as 1~${usual#si}," flat/report.txt
