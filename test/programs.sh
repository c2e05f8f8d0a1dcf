#!/bin/sh
# Builds and releases each program in tests/programs/ in a user's project, and compares its output
# with the comments on the lines that print.
set -eu

. test/user/project.sh

for program in "$package"/tests/programs/*.stet; do
  sed 's|^import trail|import local/trail|' "$program" > src/main.stet
  release_as_shown "${program#"$package"/}"
done
