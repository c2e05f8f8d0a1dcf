#!/bin/sh
# A user's release proves the package's guards again, for just the calls that the program makes and
# for its own type of sample, so it can fail where the package's own proofs pass. This releases a
# program for each call alone, and then one that makes them all.
#
# The arguments are for slow/sample_types.sh. They're the sample's type, an expression that makes
# one from the Int `n`, any declaration that those need, and any calls that the type doesn't allow.
set -eu

if [ $# = 0 ]; then
  set -- Pose 'Pose { x: F64(n), label: "{n}" }' 'data Pose { x: F64, label: Text }'
fi

type=$1 sample=$2 declaration=${3:-} not_allowed=${4:-}

. test/user/project.sh

# Each line has a call's name, and code that makes it with as few other calls as it can.
cat > calls.txt <<'END'
new               Console.print("{path.allowance} {path.name}")
add_follower      _ = path.add_follower(70)
push              path.push(sample(1), 100)
carry_straight_on path.carry_straight_on(sample(2), 100)
jump              path.jump(sample(3), 3)
back_up           path.back_up(sample(4), 5) catch refusal { Console.print("{refusal}") }
room_to_back_up   Console.print("{path.room_to_back_up()}")
length            Console.print("{path.length()}")
at                if path.at(30) is some(place) { Console.print("{place.fraction}") }
locate            if path.locate(path.add_follower(50)) is some(place) { Console.print("{place.fraction}") }
distance_of       Console.print("{path.distance_of(path.add_follower(20)) == 20}")
move_follower     path.move_follower(path.add_follower(10), 40)
remove_follower   path.remove_follower(path.add_follower(90))
uncouple          Console.print("{path.uncouple(min(45, path.length()), sample(5), name: 2).1.size}")
couple            var rear = new_trail(3); Console.print("{path.couple(edit rear, path.length()).size}")
to_float          Console.print("{trail.Fraction { numerator: 1, denominator: 4 }.to_float()}")
between           Console.print("{trail.Fraction { numerator: 1, denominator: 4 }.between(0, 9)}")
END

# A call that's added to the package needs a line too.
offered=$(sed -En 's/^(pub|export) (inline )?fn ([A-Za-z]+\.)?([a-z0-9_]+).*/\4/p' \
  "$package/trail.stet" "$package/reading.stet")
echo "$offered" | sort > offered.txt
cut -d ' ' -f 1 calls.txt | sort > tried.txt
diff -u offered.txt tried.txt

for name in $not_allowed; do
  grep -v "^$name " calls.txt > allowed.txt
  mv allowed.txt calls.txt
done

# Writes a program that has the given lines of calls.txt in it.
write_program() {
  cat > src/main.stet <<END
import local/trail
$declaration

fn sample(n: Int) -> $type { $sample }

fn new_trail(name: Int) -> trail.Trail<$type> { trail.Trail.new(sample(0), allowance: 100, name) }

fn main() {
  var path = new_trail(1)
$(echo "$1" | sed 's/^[a-z0-9_]* */  /')
  Console.print("{path.length()}")
}
END
}

while read -r line <&3; do
  write_program "$line"
  release "a program that calls ${line%% *}, with samples of $type"
done 3< calls.txt

write_program "$(cat calls.txt)"
release "a program that makes every call, with samples of $type"
