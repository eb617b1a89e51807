#!/bin/sh
# Converts far more than a lab has: 20,000 specimens of 128 steps in one file, and 1,000 small files.
set -eu

mkdir in
awk 'BEGIN {
  for (specimen = 0; specimen < 20000; specimen++) {
    print "specimen S" specimen
    for (step = 0; step < 128; step++) print "step " step " mT: 351.2 54.1 2.31e-3"
    print "plane P: mask aaaaaaaaaaaaaaaaaaaaaaaaaaaaaaaa"
    print "line L: mask " (specimen % 4 ? "ffff" : "7eff") "ffffffffffffffffffffffffffff"
  }
  for (site = 0; site < 1000; site++) {
    file = "in/site" site
    print "specimen T" site "\nstep NRM\nline L: mask 1" > file
    close(file)
  }
}' > in/large

code=0
"$PROGRAM" in out > printed || code=$?
test "$code" = 1
grep -qF '16,000 specimens converted, 5,000 rejected' printed
test "$(grep -c '^line L: steps 0 mT through 127 mT$' out/converted/large)" = 15000
test "$(grep -c 'is missing 120 mT$' out/report.txt)" = 5000

# Each specimen is on exactly one side.
cat in/* | grep -o 'specimen [ST][0-9]*$' | sort > before
cat out/converted/* out/report.txt | grep -o 'specimen [ST][0-9]*$' | sort | cmp - before

# The worksheet is filled in, and every specimen converts.
test "$(grep -c '^line L: undecided$' out/decisions.txt)" = 5000
sed 's/^line L: undecided$/line L: steps 121 mT through 127 mT; 0 mT through 120 mT/' out/decisions.txt > filled
test "$("$PROGRAM" in decided --decisions filled)" = '21,000 specimens converted, 0 rejected, 5,000 fits decided'
test "$(grep -c '^line L: steps 0 mT through 127 mT$' decided/converted/large)" = 20000
test "$(grep -c '^# was: line L: mask 7eff' decided/converted/large)" = 5000

# One specimen has 100,000 rejected fits, and half of them share a name.
mkdir crowded
awk 'BEGIN {
  print "specimen A\nstep NRM"
  for (fit = 0; fit < 50000; fit++) print "line L: mask 0\nline L" fit ": mask 0"
}' > crowded/site
{ printf 'file site\nspecimen A\n'; sed -n 's/mask 0/drop/p' crowded/site; } > drops
test "$("$PROGRAM" crowded dropped --decisions drops)" = '1 specimen converted, 0 rejected, 100,000 fits decided'

# In a folder without that specimen, each of those lines is a mistake.
code=0
"$PROGRAM" in mistaken --decisions drops 2> errors || code=$?
test "$code" = 2
test "$(grep -c 'has no rejected fit to go to' errors)" = 100000
test ! -e mistaken
test ! -e .partial-tree-of-mistaken

# An archive has 2,000 files in 1,000 folders, and every second one's flat name is taken.
mkdir archive
(cd archive && seq 1000 | sed 's/^/site/' | xargs mkdir)
awk 'BEGIN {
  for (site = 1; site <= 1000; site++) for (twin = 0; twin < 2; twin++) {
    file = "archive/site" site (twin ? "-" : "/") "core"
    print "specimen " (twin ? "T" : "S") site "\nstep NRM\nline L: mask 1" > file
    close(file)
  }
}'
test "$("$PROGRAM" archive flat --subfolders)" = '2,000 specimens converted, 0 rejected, 1,000 files renamed'
cat archive/*/core archive/*-core | grep '^specimen' | sort > before
cat flat/converted/* | grep '^specimen' | sort | cmp - before
