# A script sources this to work as a new user would. It's then in an empty project that has only
# added the package, whose own folder is $package.

package=$PWD
project=$(mktemp -d)
trap 'rm -rf "$project"' EXIT
cd "$project"

grep '^stet ' "$package/package.stet" > package.stet
stet add "$package" local/trail
mkdir src

# Runs the command after the first two arguments, which are a file for its output and its log, and
# what to say if it fails.
attempt() {
  output=$1 complaint=$2
  shift 2
  if ! "$@" > "$output" 2>&1; then
    cat "$output" >&2
    echo "$complaint" >&2
    exit 1
  fi
}

# Releases src/main.stet, and checks that it answers as its ordinary build does. The answers are
# left in printed.txt, and the argument says what the program is.
release() {
  attempt verdict.txt "a user can't build $1" stet build src/main.stet --dev -o built
  attempt verdict.txt "a user can't release $1" stet release
  attempt built.txt "$1 failed as built" ./built
  attempt printed.txt "$1 failed as released" out/main
  diff -u --label "$1, built" --label "$1, released" built.txt printed.txt
}

# The same, and its output has to match the comments on the lines that print.
release_as_shown() {
  sed -n 's|.*Console\.print(.*)  *// ||p' src/main.stet > shown.txt
  if [ ! -s shown.txt ]; then
    echo "$1 doesn't show what it prints" >&2
    exit 1
  fi

  release "$1"
  diff -u --label "$1, as shown" --label "$1, released" shown.txt printed.txt
}
