# trail
This package makes train cars, towed carts and ribbons go exactly where their leader went, whatever its speed. It keeps a history of the leader's path, called a trail, which you read by distance behind the leader. The trail handles stops, backing up and jumps, and lets go of the history that no follower needs.

## A first program
Add the package with `stet add DIR local/trail`, where DIR is this folder. This program tows a cart 100 units behind its leader:

```stet
import local/trail { Trail }

data Point { x: F64, y: F64 }

fn main() {
  // Register followers first, since the trail keeps only what they and the allowance need.
  var path = Trail<Point>.new(Point { x: 0.0, y: 0.0 }, allowance: 50)
  cart = path.add_follower(100)

  path.push(Point { x: 2.0, y: 0.0 }, 200)  // Distances here are in hundredths.
  path.back_up(Point { x: 1.5, y: 0.0 }, 50) catch refusal { Log.line("{refusal}") }

  if path.locate(cart) is some(place) {
    x = place.behind.x + (place.ahead.x - place.behind.x) * place.fraction.to_float()
    Console.print("The cart is at x = {x}")  // The cart is at x = 0.5
  }
}
```

As the leader moves, you push *samples* of any type, each with the whole-number distance since the last. The newest is the trail's *head*. Choose a small unit, and carry what rounding leaves over to the next push, or a slow leader will seem to stand still.

`locate` returns a follower's `Reading`. That borrows the two samples around it, `behind` and `ahead`, and has the exact `fraction` between them as a `numerator` and a `denominator`. You do the blending, with `fraction.to_float()` for floats, or `fraction.between(a, b)` for whole numbers, which rounds down. At the head and along a jump, both samples are the same one.

A follower has no reading until the trail reaches it, and until then the leader can't back up. To start with a whole train, push the track that it stands on. To bunch followers at the start, read `at(min(distance, path.length()))`.

For a larger example, demo/main.stet draws a train that turns a corner, goes through a portal and backs out of it.

## The everyday calls
| Call | What it does |
|-|-|
| `Trail<T>.new(start, allowance = 0, name = 0)` | It starts a trail. You can read its `allowance` and `name`, but can't change them. |
| `push(sample, distance)` | The leader goes forward. A distance of 0 is a stop, and its sample is dropped. |
| `back_up(sample, distance)` | The leader goes back, and the trail retracts. It fails with `NoRoom` if that's more than `room_to_back_up()`, which is how much trail there is behind the farthest follower. |
| `jump(sample, distance = 0)` | The leader goes to a sample that's never blended with earlier ones. Followers wait at the takeoff for `distance`, so a snake that wraps round a grid jumps by 1. |
| `add_follower(distance)` | It returns a `Follower`, which the trail knows until it's removed. |
| `move_follower(follower, distance)`, `remove_follower(follower)` | These fail with `UnknownFollower` if the trail doesn't know it. |
| `locate(follower)`, `distance_of(follower)` | These return its reading and its distance, or none if the trail doesn't know it. |
| `at(distance)` | It reads any place from 0 to `length()` behind the head, and returns none elsewhere. |

Backing up over a jump forgets it. Call `jump` again when the leader crosses again, or a `push` will blend the two sides.

## Choosing an allowance
Each time that the leader goes forward, carries straight on or jumps, the trail is trimmed to exactly the farthest follower's distance plus the allowance. Even a step of 1 or a jump of 0 trims it, and that track doesn't come back. So the allowance has to cover all that you'll need behind that follower:

- **It has to cover backing up,** or that's refused.
- **It has to cover letting a follower out again,** as on a stretchy rope, or the follower has no reading until the trail has grown. To pull the last car in from 150 to 60 and later let it out again takes 90, on top of any backing up.
- **It has to cover coming back for a dropped car,** or coupling is refused as `:off_the_trail`. That takes the way from the last car that stayed (or the head, if none did) to the joint, plus the way back. With the last car at 30 and the joint at 100, pulling away by 1 and coming back takes 70 + 1.

## Carrying straight on
Each `push` adds a sample, so a long, slow train holds a great many. When this move and the last are along one straight, call `carry_straight_on(sample, distance)` instead. Its sample takes the place of the head's, so the stretch that ends there gets longer. The denominator grows by the distance, and the places already on the stretch keep their numerators.

```stet
import local/trail { Trail }

fn main() {
  var train = Trail<Int>.new(0)
  car = train.add_follower(150_000)

  // This leaves two samples, where pushing each one would leave 150,001.
  train.push(1, 1)
  for x in 2..=200_000 { train.carry_straight_on(x, 1) }

  if train.locate(car) is some(place) {
    x = place.fraction.between(place.behind, place.ahead)
    Console.print("{x}, between {place.behind} and {place.ahead}")  // 50000, between 0 and 200000
  }
}
```

Use `push` on a curve, and for the first move along each straight, or followers will cut the corner. A push of 0 is only a stop, so keep using `push` until the leader has gone some way along the straight.

It's for you to judge whether the track is straight. All that you blend, such as height or a ribbon's width, has to change evenly with distance. A sample that's replaced is gone, even if you back up.

The call is just a `push` if no stretch ends at the head. That's so after a jump or backing up, on a trail that's newly uncoupled or has length 0, and after coupling at 0. The next call lengthens the new stretch, but a train that rocks back and forth may save no samples. A stretch with a joint in it changes only as far back as the joint, even if you coupled just where you had uncoupled.

## Several trails
If you have more than one trail, give each a different name, which can be any Int. A trail then treats another's follower just as it does a removed one:

```stet
import local/trail { Trail }

fn main() {
  var freight = Trail<Int>.new(0, name: 1), express = Trail<Int>.new(0, name: 2)
  wagon = freight.add_follower(100)
  _ = express.add_follower(70)

  express.remove_follower(wagon) catch refusal {
    Console.print("{refusal}")  // the trail has no such follower
  }
}
```

Two trails with one name, such as two unnamed ones, can't be told apart. A follower of one may read, move or remove a different follower of the other.

A copy of a trail has the same name, and knows the followers that the original had then, so a game can keep a copy and roll back to it. When you do, drop the followers that were added since the copy was made. A trail can only be copied in memory, so a saved game on disk can't hold one.

## Shunting
Shunting splits a train into two trails, or joins two into one. This train drops a car, pulls away, and comes back for it:

```stet
import local/trail { Trail }

fn main() {
  var train = Trail<Int>.new(0, allowance: 200, name: 1)
  var car = train.add_follower(150)
  train.push(1000, 1000)  // Each sample is a position on a straight line.

  // Cut 100 behind the head, which is at 900. A car gets a new Follower when it changes trails.
  var (parked, dropped) = train.uncouple(100, 900, name: 2)
  car = dropped[0].now
  train.push(1060, 60)

  // Going forward trimmed the trail. The allowance covers the 60 back and the 100 to the joint.
  train.back_up(1000, 60)
  for handover in train.couple(edit parked, 100) {
    if handover.was == car { car = handover.now }
  }

  if train.locate(car) is some(place) {
    x = place.fraction.between(place.behind, place.ahead)
    Console.print("The car is still at {x}")  // The car is still at 850
  }
}
```

`uncouple(cut, sample, name)` returns a new trail for the followers that are farther than the cut, and one that's exactly at the cut stays. The new trail has the same allowance and all of the path behind the cut. Its head is your sample, even if the cut is at 0, and is never blended with that path. Give it a name that you haven't used, or an earlier trail's followers may pass for its own.

`couple(edit rear, joint)` replaces the path behind the joint with the rear's, and takes all of the rear's followers. They cross the joint as they do a jump of no distance. The joint itself reads as the front's path, even for a follower that was at the rear's head.

Each call lists a `Handover { was, now }` for each follower that changed trails, nearest first, with ties in the order that they joined the trail they're leaving. That trail treats them as removed and keeps its path. Neither call trims.

A rear with no followers just lays track, so one siding can serve many trains. The track lasts only until the leader next goes forward, carries straight on or jumps. It's then trimmed to this trail's allowance, and not the siding's, so it has to be laid again.

A refusal changes neither trail. It's a `CantShunt`, and is the first of these that applies:

| Refusal | When |
|-|-|
| `:same_name` | The two names are the same. |
| `:off_the_trail` | The cut or joint is outside 0 to `length()`. |
| `:follower_in_the_way` | In coupling, a follower of the front is farther than the joint. |
| `:too_long` | In coupling, a follower's distance would pass 2^62 - 1, or the length would pass 2^63 - 1. |

## Limits and speed
Each distance is from 0 to 2^62 - 1, though the leader's total can be far more. That's checked on every call, and one that's out of range panics. The exceptions are that `at`, `uncouple` and `couple` take any Int, and `back_up` has no upper limit. If carrying straight on would take a denominator past 2^62 - 1, it's just a `push`.

A sample has to own its data (a Text, and not a Str), and can't be a `must finish` type, since the trail drops it. It's never compared, and only `uncouple` and `couple` need to copy it.

A reading is a binary search of the kept samples. Moving the leader takes constant time (amortized), however many followers there are. Shunting's time goes by the followers and samples behind the cut or joint (amortized), which includes the track under cars that you dropped earlier, until it's trimmed. So to split a long standing train into single cars, cut it in halves.

## What's proved
These hold for any journey:

- **Followers don't drift.** `push`, `jump` and `back_up` shift the kept path by exactly their distance, and a new stretch reads as its two samples and the exact fraction. Pushing, carrying straight on or backing up by 0 changes nothing. `between` is exact apart from rounding down, and `to_float` is from 0 to 1 and right to about 15 digits.
- **No reading blends across a joint, or a jump that you report,** even when the leader backs up over it.
- **Trimming keeps just enough.** It leaves the farthest follower's distance plus the allowance, or everything if there's less. Once it's that long, the leader can back up by the whole allowance, in any pieces. Backing up is refused exactly when it's by more than the room, and no move of the leader takes a follower off the trail. Every sample that's kept shows in some reading, and there are at most `2 * length() + 1`.
- **Followers aren't mixed up.** Adding, moving or removing one changes neither the path nor any other. A `Follower` that has left a trail, or came from one with a different name, stays unknown to it. Apart from shunting, a trail's name changes none of its readings, its length or its room.
- **Carrying straight on leaves the same head, length and room as `push`.** Pushing and then carrying straight on, each by more than 0, reads as one push of the whole distance. Any number of calls in a row add at most one sample. Those last two hold up to the denominator's limit.
- **Shunting gives the paths, lists and refusals described above.** It loses or duplicates no follower, and changes no follower's reading, apart from one at the rear's head. Uncoupling and at once coupling at the same distance gives back every reading, each car's distance, the length and the room.
- **A refused call changes nothing.** With distances in range, no call hangs, and none panics unless the 128-bit odometer or a count of followers overflows.

The proofs are for samples of Int. Other types run the same code, which never looks inside a sample. The proofs don't cover running out of memory, two trails with one name, your own blending, or whether your distances fit your samples.

## What's only tested
Tests compare generated journeys, and a yard of shunted trains, with a plain list of every place. Only tests check which stretch, if any, is lengthened by carrying straight on after backing up or shunting. The same goes for copies of a trail, the figures under Choosing an allowance, the default arguments, the failures' wording, and that `to_float` never goes back along a stretch.

Memory and speed are only tested. A trail has to give memory back as it loses samples or followers, and stop allocating if it's short or fairly steady. A train of a million cars has to finish a journey in a minute, and drop and pick up its last car a million times on the way.

Tests try other types of sample, and check that one which can't be copied is dropped once, as soon as no reading shows it. In a new project that grants the package nothing, they release the examples above, each call alone and all the calls together, and compare the answers with an ordinary build's. They also check that your code can't forge a `Follower`, or change a trail except through its methods.

To run everything, use `stet prove --thorough`, `stet test --thorough --scripts` and `slow/sample_types.sh`. AGENTS.md says where each kind of claim and test belongs.
