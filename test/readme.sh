#!/bin/sh
# Follows README.md as a new user would: adds the package to an empty project, runs each example,
# and compares its output with the comments on the lines that print.
set -eu

package=$PWD
project=$(mktemp -d)
trap 'rm -rf "$project"' EXIT
cd "$project"

grep '^stet ' "$package/package.stet" > package.stet
stet add "$package" local/trail

awk '/^```/ { file = ($0 == "```stet") ? "example" (++count) ".stet" : ""; next }
  file { print > file }' "$package/README.md"

for example in example*.stet; do
  sed -n 's|.*Console\.print(.*)  // ||p' "$example" > shown.txt
  if [ ! -s shown.txt ]; then
    echo "README.md's $example doesn't show what it prints" >&2
    exit 1
  fi

  stet build "$example" --dev -o example

  # The log is compared too, since that's where an example reports a refusal to back up.
  ./example > printed.txt 2>&1 || echo "exit code $?" >> printed.txt
  diff shown.txt printed.txt
done
