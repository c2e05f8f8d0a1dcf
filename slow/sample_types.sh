#!/bin/sh
# Releases every call with each kind of sample. That takes some minutes, so the gate leaves it out.
# Run it from the package's folder.
set -eu

with() {
  test/every_call.sh "$@"
  echo "every call releases with samples of $1"
}

with Int 'n'
with F64 'F64(n) / 0.0'
with Text '"{n}"'
with '()' '_ = n; ()'
with 'Int?' 'if n > 1 { n } else { none }'
with '[F32; 16]' '[F32(n); 16]'
with 'Map<Text, Int>' 'Map.of_pairs([("n", n)])'
with 'Frozen<Text>' 'Frozen.of("{n}")'
with 'trail.Trail<Int>' 'trail.Trail.new(n)'
with Tree ':node([:leaf(n)])' 'type Tree = leaf(Int) | node(List<Tree>)'
with Span 'Span { low: min(n, 0), high: n }' 'type Span { low: Int, high: Int } where low <= high'
with Token 'Token { n }' 'unique type Token { n: Int } cleanup Log.line("{n}")' 'uncouple couple'
