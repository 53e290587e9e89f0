#!/bin/sh
# Checks that README.md's examples print what it shows. It runs in an empty folder.
set -eu

project=$(dirname "$0")/..
mkdir examples tmp
cp "$project"/examples/*.csv "$project"/examples/*.json examples
cp "$PROGRAM" tmp/main

# An example runs from an indented prompt to the next line of prose. Blank lines aren't compared.
awk '/^    \$ / { inside = 1 } /^[^ ]/ { inside = 0 } inside && NF { print substr($0, 5) }' \
  "$project/README.md" > shown
grep -q '^\$ tmp/main' shown

sed -n 's/^\$ //p' shown | while read -r command; do
  echo "\$ $command"
  sh -c "$command" 2>&1 || true  # A rejection exits with 1. run.sh tests the exit codes.
done | grep . > printed
diff shown printed
