# A script sources this to work as a new user would. It's then in an empty project that has only
# added the package, whose own folder is $package.

package=$PWD
project=$(mktemp -d)
trap 'rm -rf "$project"' EXIT
cd "$project"

grep '^stet ' "$package/package.stet" > package.stet
stet add "$package" local/trail
mkdir src

# Runs a program, and prints its output, its log and any exit code but 0.
run() {
  "$1" 2>&1 || echo "exit code $?"
}

# Releases src/main.stet, and checks that it answers as its ordinary build does. The answers are
# left in printed.txt, and the argument says what the program is.
release() {
  if ! { stet build src/main.stet --dev -o built && stet release; } > verdict.txt 2>&1; then
    cat verdict.txt >&2
    echo "a user can't release $1" >&2
    exit 1
  fi

  run ./built > built.txt
  run out/main > printed.txt
  diff -u --label "$1, built" --label "$1, released" built.txt printed.txt
}

# The same, and its output has to match the comments on the lines that print.
release_as_shown() {
  sed -n 's|.*Console\.print(.*)  *// ||p' src/main.stet > shown.txt
  if [ ! -s shown.txt ]; then
    echo "$1 doesn't show what it prints" >&2
    exit 1
  fi

  release "$1"
  diff -u --label "$1, as shown" --label "$1, released" shown.txt printed.txt
}
