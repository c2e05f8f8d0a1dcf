#!/bin/sh
# Follows README.md as a new user would: adds the package to an empty project, runs the example, and
# compares its output with the comments on the lines that print.
set -eu

package=$PWD
project=$(mktemp -d)
trap 'rm -rf "$project"' EXIT
cd "$project"

sed -n '/^```stet$/,/^```$/p' "$package/README.md" | grep -v '^```' > main.stet
sed -n 's|.*Console\.print(.*)  // ||p' main.stet > shown.txt
if [ ! -s shown.txt ]; then
  echo "README.md's example doesn't show what it prints" >&2
  exit 1
fi

grep '^stet ' "$package/package.stet" > package.stet
stet add "$package" local/trail
stet build main.stet --dev -o example

# The log is compared too, since that's where the example reports a refusal to back up.
./example > printed.txt 2>&1 || echo "exit code $?" >> printed.txt
diff shown.txt printed.txt
