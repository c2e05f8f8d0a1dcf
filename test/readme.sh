#!/bin/sh
# Follows README.md as a new user would: adds the package to an empty project, builds and releases
# each example, and compares its output with the comments on the lines that print.
set -eu

. test/user/project.sh

awk '/^```/ { file = ($0 == "```stet") ? "example" (++count) ".txt" : ""; next }
  file { print > file }' "$package/README.md"

for example in example*.txt; do
  cp "$example" src/main.stet
  release_as_shown "README.md's ${example%.txt}"
done
