#!/bin/sh
# Runs README.md's examples of the command with the built program, $PROGRAM. Each has to print what
# README.md shows.
set -eu

project=$(cd "$(dirname "$0")/.." && pwd)
mkdir tmp
ln -s "$PROGRAM" tmp/main
ln -s "$project/example" example

# An example is an indented block that starts with "$ ". Blank lines at its end aren't part of it.
awk '
  /^    \$ / { is_example = 1; blanks = "" }
  /^[^ ]/ { is_example = 0 }
  is_example && $0 == "" { blanks = blanks "\n"; next }
  is_example { print blanks substr($0, 5); blanks = "" }
' "$project/README.md" > shown
[ -s shown ] || { echo "expected README.md to have examples"; exit 1; }

sed -n 's/^\$ //p' shown | while read -r command; do
  echo "\$ $command"
  sh -c "$command" || true  # A refusal exits with 1. test/run.sh checks the exit codes.
done > printed

diff shown printed
