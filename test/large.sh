#!/bin/sh
# Converts far more than a lab has: 20,000 specimens of 128 steps in one file, and 1,000 small files.
set -eu

mkdir in
awk 'BEGIN {
  for (specimen = 0; specimen < 20000; specimen++) {
    print "specimen S" specimen
    for (step = 0; step < 128; step++) print "step " step " mT: 351.2 54.1 2.31e-3"
    print "plane P: mask aaaaaaaaaaaaaaaaaaaaaaaaaaaaaaaa"
    print "line L: mask " (specimen % 4 ? "ffff" : "7eff") "ffffffffffffffffffffffffffff"
  }
  for (site = 0; site < 1000; site++) {
    file = "in/site" site
    print "specimen T" site "\nstep NRM\nline L: mask 1" > file
    close(file)
  }
}' > in/large

code=0
"$PROGRAM" in out > printed || code=$?
test "$code" = 1
grep -qF '16,000 specimens converted, 5,000 rejected' printed
test "$(grep -c '^line L: steps 0 mT through 127 mT$' out/converted/large)" = 15000
test "$(grep -c 'is missing 120 mT$' out/report.txt)" = 5000

# Each specimen is on exactly one side.
cat in/* | grep -o 'specimen [ST][0-9]*$' | sort > before
cat out/converted/* out/report.txt | grep -o 'specimen [ST][0-9]*$' | sort | cmp - before
