# trail
A history of a leader's path, read by distance behind its head, for train cars, towed carts and ribbons that must go exactly where the leader went. You push samples of any type, each with the whole-number distance since the last. The trail gives each follower the two samples around it and the exact fraction between them. It handles stops, backing up, jumps and shunting, and keeps only the history that's needed.

Add it with `stet add DIR local/trail`, where DIR is this folder. Then:

```stet
import local/trail { Trail }

data Point { x: F64, y: F64 }

fn main() {
  // Register followers first, since the trail keeps only what they and the allowance need.
  var path = Trail<Point>.new(Point { x: 0.0, y: 0.0 }, allowance: 50)
  cart = path.add_follower(100)

  path.push(Point { x: 2.0, y: 0.0 }, 200)  // Distances here are in hundredths.
  path.back_up(Point { x: 1.5, y: 0.0 }, 50) catch refusal { Log.line("{refusal}") }

  if path.locate(cart) is some(place) {
    x = place.behind.x + (place.ahead.x - place.behind.x) * place.fraction.to_float()
    Console.print("The cart is at x = {x}")  // The cart is at x = 0.5
  }
}
```

demo/main.stet draws a train that turns a corner, goes through a portal and backs out of it.

| Call | What it does |
|-|-|
| `Trail<T>.new(start, allowance = 0, name = 0)` | Starts a trail. The allowance is how much track is kept behind the farthest follower, for backing up, letting a follower out or coming back for a dropped car. See Choosing an allowance. The name is any Int. You can read them as `allowance` and `name`, but can't change them. |
| `push(sample, distance)` | Goes forward. A distance of 0 is a stop, and its sample is dropped. |
| `carry_straight_on(sample, distance)` | Goes forward, and the sample takes the place of the head's, so a straight needs only two. See Carrying straight on. |
| `jump(sample, distance = 0)` | Goes to a sample that's never blended with earlier ones. Followers wait at the takeoff for `distance`, so a snake that wraps round a grid jumps by 1. |
| `back_up(sample, distance)` | Goes back, and retracts the trail. It fails with `NoRoom` if that's more than `room_to_back_up()`, which is how much trail there is behind the farthest follower. |
| `add_follower(distance)` | Returns a `Follower`. The trail knows it until it's removed, and a trail with a different name never does. |
| `move_follower(follower, distance)`, `remove_follower(follower)` | These fail with `UnknownFollower` if the trail doesn't know it. |
| `distance_of(follower)` | Returns its distance, or none if the trail doesn't know it. |
| `locate(follower)` | Returns its `Reading`, or none if the trail doesn't reach it yet or doesn't know it. |
| `at(distance)`, `length()` | Read any place from 0 to `length()` behind the head. |
| `uncouple(cut, sample, name)` | Returns a new trail for the followers that are farther than the cut, and a list of them. See Shunting. |
| `couple(edit rear, joint)` | Joins another trail on behind the joint, takes its followers, and returns a list of them. |

A `Reading` borrows the samples `behind` and `ahead`, and has a `fraction` with a `numerator` and a `denominator`. At the head and along a jump, both samples are the same one. `fraction.to_float()` is for blending floats, and `fraction.between(a, b)` blends whole numbers, rounding down.

- A follower has no reading until the leader has gone its distance, and until then the leader can't back up. To start with a whole train, push the track that it stands on. To bunch followers at the start, read `at(min(distance, path.length()))`.
- Choose a small unit, and carry what rounding leaves over to the next push, or a slow leader will seem to stand still. Each distance is from 0 to 2^62 - 1, and one outside that panics, except that `at`, `uncouple` and `couple` take any Int and `back_up` has no upper limit. The leader's total can be far more.
- A sample needn't be one that can be copied or compared, except that `uncouple` and `couple` copy. It has to own its data (a Text, and not a Str), and can't be a `must finish` type, since the trail drops it.
- A reading is a binary search of the kept samples. Moving the leader takes constant time (amortized), however many followers there are.

## Choosing an allowance
Each time that the leader goes forward, carries straight on or jumps, the trail is trimmed to the farthest follower's distance plus the allowance. Even a step of 1 trims it, and that track doesn't come back. So the allowance has to cover all that you'll need behind that follower:

- **Backing up.** It has to cover how far the leader may back up, or that's refused.
- **Letting a follower out again,** as on a stretchy rope. It has to cover that as well, or the follower has no reading until the trail has grown. To pull the last car in from 150 to 60 and later let it out again takes 90, on top of any backing up.
- **Coming back for a dropped car.** It has to cover the way from the last car that stayed (or the head, if none did) to the joint, plus the way back. Otherwise coupling there is refused as `:off_the_trail`. With the last car at 30 and the joint at 100, pulling away by 1 and coming back takes 70 + 1.

A siding that you couple on lasts only until the leader next goes forward, carries straight on or jumps. It's then trimmed like any other track, to this trail's allowance and not the siding's, and has to be laid again.

## Carrying straight on
Each `push` adds a sample, so a long, slow train holds a great many. Choose `carry_straight_on` when this move and the last are along one straight, so that the head's sample adds nothing. Use `push` on a curve, and for the first move along each straight, or followers will cut the corner. A push of 0 is only a stop, so keep using `push` until the leader has gone some way along the straight.

```stet
import local/trail { Trail }

fn main() {
  var train = Trail<Int>.new(0)
  car = train.add_follower(150_000)

  // This leaves two samples, where pushing each one would leave 150,001.
  train.push(1, 1)
  for x in 2..=200_000 { train.carry_straight_on(x, 1) }

  if train.locate(car) is some(place) {
    x = place.fraction.between(place.behind, place.ahead)
    Console.print("{x}, between {place.behind} and {place.ahead}")  // 50000, between 0 and 200000
  }
}
```

- The path then runs from the sample before the head to the new one, as a single stretch. Its denominator grows by the distance, and the places already on it keep their numerators. The path behind it, stops and trimming are as they would be with `push`.
- If you've coupled partway along that stretch, it changes only as far back as the joint.
- Whether the track is straight is for you to judge. That goes for all that you blend, such as height or a ribbon's width, which has to change evenly with distance. A sample that's replaced is gone, even if you back up.
- It's just a `push` if the trail's length is 0, or the denominator would pass 2^62 - 1.
- It's also just a `push` if the head is never blended with the path behind it: after a jump or backing up, on a newly uncoupled trail, or after coupling at 0. The next call lengthens that new stretch. So a train that rocks back and forth on a straight may save no samples.

## Several trails
If you have more than one trail, give each a different name. A trail then treats another's follower just as it does a removed one:

```stet
import local/trail { Trail }

fn main() {
  var freight = Trail<Int>.new(0, name: 1), express = Trail<Int>.new(0, name: 2)
  wagon = freight.add_follower(100)
  _ = express.add_follower(70)

  express.remove_follower(wagon) catch refusal {
    Console.print("{refusal}")  // the trail has no such follower
  }
}
```

A copy of a trail has the same name, and knows the followers that the original had when it was copied, so a game can keep a copy and roll back to it. A trail can only be copied in memory. There's no way to write one out, so a saved game on disk can't hold one.

Two trails with one name, such as two unnamed ones or a trail and its copy, can't be told apart. A follower that was added to one may read, move or remove a different follower of the other. So when you roll back, drop the followers that were added since the copy was made.

## Shunting
This train drops a car, pulls away, and comes back for it:

```stet
import local/trail { Trail }

fn main() {
  var train = Trail<Int>.new(0, allowance: 200, name: 1)
  var car = train.add_follower(150)
  train.push(1000, 1000)  // Each sample is a position on a straight line.

  // Cut 100 behind the head, which is at 900. A car gets a new Follower when it changes trails.
  var (parked, dropped) = train.uncouple(100, 900, name: 2)
  car = dropped[0].now
  train.push(1060, 60)

  // Going forward trimmed the trail. The allowance covers the 60 back and the 100 to the joint.
  train.back_up(1000, 60)
  for handover in train.couple(edit parked, 100) {
    if handover.was == car { car = handover.now }
  }

  if train.locate(car) is some(place) {
    x = place.fraction.between(place.behind, place.ahead)
    Console.print("The car is still at {x}")  // The car is still at 850
  }
}
```

- `uncouple` gives the new trail the same allowance and all of the path behind the cut. Its head is your sample, which is never blended with that path. A follower that's exactly at the cut stays.
- `couple` replaces the path behind the joint with the rear's, and followers cross the joint as they do a jump of no distance. One that was at the rear's head reads the front's path at the joint. A rear with no followers just lays track, such as a siding to back into. That lasts only until the trail is next trimmed (see Choosing an allowance).
- Each call lists a `Handover { was, now }` for each follower that changed trails, nearest first, with ties in the order that they joined the trail they're leaving. That trail treats them as removed and keeps its path, so one siding can serve many trains. Neither call trims.
- Give each uncoupled trail a name that you haven't used, or the followers of an earlier trail with that name may pass for its own.
- The time goes by the followers and samples behind the cut or joint (amortized), and not by the train ahead of it. That includes the track under cars that you dropped earlier, until the leader goes forward and trims it. So to split a long standing train into single cars, cut it in halves.

A refusal changes no trail. It's a `CantShunt`, and is the first of these that applies:

| Refusal | When |
|-|-|
| `:same_name` | The two names are the same. |
| `:off_the_trail` | The cut or joint is outside 0 to `length()`. |
| `:follower_in_the_way` | In coupling, a follower of the front is farther than the joint. |
| `:too_long` | In coupling, a follower's distance would pass 2^62 - 1, or the length would pass 2^63 - 1. |

## What's proved
For any journey:
- `push`, `jump` and `back_up` shift the kept path by exactly that distance, and change no reading behind the new part. A new stretch reads as its two samples and the exact fraction, so followers don't drift at any speed.
- Carrying straight on adds its distance to the denominator of the stretch that ends at the head. The places on that stretch keep their numerators, and the path behind it only shifts. If no stretch ends at the head, or the denominator would pass 2^62 - 1, it reads as a `push`. Which stretch it lengthens after backing up or shunting, if any, is only tested.
- Pushing and then carrying straight on reads as one push of the whole distance, if each goes more than 0 and they add up to at most 2^62 - 1.
- Carrying straight on leaves the same head, length and room to back up as `push` would. However many times in a row it's done, the trail gains at most one sample, so long as those distances and the denominator of the head's stretch add up to at most 2^62 - 1.
- Standing still changes nothing. That means pushing, carrying straight on or backing up by 0. A jump of 0 still replaces the head, and trims.
- No reading blends samples from opposite sides of a jump that you report, even when the leader backs up over it.
- Trimming leaves exactly the farthest follower's distance plus the allowance, or everything if there's less. Once the trail is that long, the leader can back up by the whole allowance, in any pieces.
- Every sample that the trail holds shows in some reading. It holds at most `2 * length() + 1`, however long the leader runs, idles or jumps.
- Backing up by more than 0 is refused exactly when it would leave the head or a follower beyond what's kept. A refusal changes nothing, and reports the distance asked for and the room there was. No move of the leader takes a follower off the trail.
- Adding, moving or removing a follower changes neither the path nor any other follower. A trail never gives out the same `Follower` twice, so a removed one stays unknown.
- A follower from a trail with a different name has no reading and no distance, and moving or removing it is refused, whatever either trail has been through. It's never equal to one of this trail's. No call changes a trail's name.
- Two trails that differ only in name have the same readings, length and room to back up after the same moves and changes of followers.
- Refusing to move or remove a follower changes nothing.
- `between` is exact, apart from rounding down. `to_float` is from 0 to 1, is 0 only if the numerator is, and is right to about 15 significant digits.
- With distances in range, no call hangs, and none panics unless the 128-bit odometer or a count of followers overflows.

For uncoupling and coupling any trails:
- The paths read exactly as Shunting says, the right followers are handed over and listed in order, and each refusal comes just when the table says and changes nothing.
- No follower is lost or duplicated, and none has its reading changed, apart from one at the rear's very head.
- Uncoupling and at once coupling again at the same distance succeeds, and gives back every reading, each car's distance, the length and the room to back up.
- Shunting blends no jump or joint, and never brings back a `Follower` that left. The rules above on stops, trimming, backing up and unknown followers hold after it.

## Where the proofs stop
- They're for samples of Int. The calls that the demo makes are also proved, one at a time, for its Point. Other types run the same code, which never looks inside a sample.
- They don't tell apart two trails with one name. So if you reuse a name, or roll back to a copy, an old `Follower` may pass for a new one.
- They know only of the jumps that you report. Backing up over a jump forgets it, so call `jump` again when the leader crosses again, or a `push` will blend the two sides.
- They count samples, and not bytes. Running out of memory isn't covered.
- They end at the reading and its fraction. Your own blending, and whether your distances fit your samples, are up to you.

## What's checked at run time
That a distance is in range. tests/ranges.tests tries each call on both sides of each limit.

## What's only tested
- That other types of sample work, and that one which can't be copied is dropped once, as soon as no reading shows it (tests/samples.tests).
- That a trail gives memory back as it loses samples or followers, even after shunting, and that one which is short or fairly steady stops allocating (tests/memory.tests).
- That carrying straight on starts a new stretch after backing up or on a newly uncoupled trail, and that after coupling it lengthens the head's stretch back to the joint and no farther (tests/straight.tests).
- That the examples above print what they show, both built and released, in a new project that grants the package nothing (test/readme.sh).
- That a program which makes any one call, or all of them, can be released, and then answers as its ordinary build does (test/every_call.sh and test/programs.sh). slow/sample_types.sh tries twelve more types of sample.
- That the figures under Choosing an allowance are enough (tests/programs/), and that each move which trims takes a siding with it (tests/shunting.tests).
- That a copy has its original's name and followers (tests/names.tests).
- That a user's code can't forge a `Follower`, make one pass for another trail's, or change a trail except through its methods (test/misuse.sh).
- Speed, and only roughly: a train of a million cars has to finish its journey in a minute, and drop and pick up its last car a million times on the way (test/long_train.stet).
- The default arguments, the failures' wording, and that `to_float` never goes back along a stretch.

tests/model.tests also compares generated journeys, and a yard of shunted trains, with a plain list of every place. To run everything, use `stet prove --thorough`, `stet test --thorough --scripts` and `slow/sample_types.sh`.
