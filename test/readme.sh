#!/bin/sh
# Runs the commands that README.md shows, and compares what they print with what it shows.
set -eu

project=$(dirname "$0")/..
cp -R "$project/example" .
mkdir tmp
ln -s "$PROGRAM" tmp/main

# An example is an indented block that begins with a command. Blank lines aren't compared.
awk '/^    \$ / { inside = 1 } /^[^ ]/ { inside = 0 } inside && NF { print substr($0, 5) }' \
  "$project/README.md" > shown
grep -q '^\$ tmp/main ' shown

# A run that leaves something out exits with 1, which the other tests check.
sed -n 's/^\$ //p' shown | while IFS= read -r command; do
  printf '$ %s\n' "$command"
  sh -c "$command" 2>&1 || test $? = 1
done > printed
grep . printed | diff shown -
