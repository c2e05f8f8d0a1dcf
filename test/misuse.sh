#!/bin/sh
# The proofs only cover a trail that's changed through its methods. This checks that the compiler
# refuses a user's program that goes around them.
set -eu

. test/user/project.sh

# Checks a program that has the given line in it.
check() {
  cat > main.stet <<END
import local/trail

fn main() {
  var path = trail.Trail<Int>.new(0), cart = path.add_follower(1)
  $1
  path.remove_follower(cart)
}
END
  stet check main.stet > verdict.txt 2>&1
}

give_up() {
  echo "$1" >&2
  cat verdict.txt >&2
  exit 1
}

expect_refusal() {
  if check "$1" || ! grep -q 'error: private-field' verdict.txt; then
    give_up "this should be refused as private: $1"
  fi
}

check 'cart = path.add_follower(path.allowance + path.name)' || give_up "a fair use should compile"
expect_refusal 'path.allowance = 3'
expect_refusal 'path.name = 3'
expect_refusal 'path.history = trail.Trail<Int>.new(0).history'
expect_refusal 'path.followers = trail.Trail<Int>.new(0).followers'
expect_refusal 'cart = trail.Follower { trail_name: 0, id: 0 }'
expect_refusal 'cart = trail.Follower { ..cart, trail_name: 2 }'
expect_refusal 'cart.id += 1'
expect_refusal 'cart.trail_name = 2'
