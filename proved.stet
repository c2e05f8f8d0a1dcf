// The harms that must never happen, in terms of what a caller sees. This file is only here for its
// proofs, and the package's users can't import it.
//
// The theorems are grouped by rule. What a single call does is claimed on that call in trail.stet,
// which also has unreachable_samples_are_gone, since that reads a trail's private fields.
import sorted
import ./followers
import ./history
import ./reading { is_between }
import ./trail { Distance, Follower, Handover, Trail }

// ---- Scripted steps ----

// A theorem about any journey takes a list of steps. There are three kinds, and each includes the
// one before it: a move of the leader, any edit of one trail, and any edit of a pair of trails.
// Running a step leaves it out if it's refused.

pub type LeaderStep =
  | push(Distance)
  | carry_straight_on(Distance)
  | jump(Distance)
  | back_up(Distance)

fn LeaderStep.run(self, edit trail: Trail<Int>, sample: Int) {
  match self {
    :push(distance) => trail.push(sample, distance)
    :carry_straight_on(distance) => trail.carry_straight_on(sample, distance)
    :jump(distance) => trail.jump(sample, distance)
    :back_up(distance) => trail.back_up(sample, distance) catch _ {}
  }
}

// An index picks a follower from `cars`, to which each new one is added. Where a theorem takes that
// list as a parameter, it may hold any Follower at all, even one that the trail doesn't know.
pub type TrailStep =
  | lead(step: LeaderStep, sample: Int)
  | add_follower(Distance)
  | move_follower(index: Int, distance: Distance)
  | remove_follower(index: Int)

fn TrailStep.run(self, edit trail: Trail<Int>, edit cars: List<Follower>) {
  match self {
    :lead(step, sample) => step.run(edit trail, sample)
    :add_follower(distance) => cars.push(trail.add_follower(distance))
    :move_follower(index, distance) => {
      trail.move_follower(cars.get(index) else return, distance) catch _ {}
    }
    :remove_follower(index) => trail.remove_follower(cars.get(index) else return) catch _ {}
  }
}

pub type PairStep =
  | alone(TrailStep)
  | uncouple(cut: Int, sample: Int, name: Int)
  | couple_as_front(joint: Int)
  | couple_as_rear(joint: Int)

fn PairStep.run(self, edit trail: Trail<Int>, edit cars: List<Follower>, edit other: Trail<Int>) {
  match self {
    :alone(step) => step.run(edit trail, edit cars)
    :uncouple(cut, sample, name) => other = (trail.uncouple(cut, sample, name) catch _ { return }).0
    :couple_as_front(joint) => _ = trail.couple(edit other, joint) catch _ {}
    :couple_as_rear(joint) => _ = other.couple(edit trail, joint) catch _ {}
  }
}

// ---- A follower goes exactly where its leader went ----

// The leader goes up and down a line at any speeds, and each sample is its position. Every reading
// then blends to exactly the leader's position, less the distance that was asked for. Each speed
// comes with a choice of how to go forward.
pub fn readings_are_exact(take trail: Trail<Int>, speeds: [(Int, Bool)]) -> Trail<Int> {
  proved require trail.length() == 0 and trail.head() == 0

  claim is_exact(result)

  var position = 0
  for (speed, is_straight) in speeds {
    invariant is_exact(trail) and trail.head() == position

    if speed >= 0 and is_straight {
      trail.carry_straight_on(position + speed, speed)
    } else if speed >= 0 {
      trail.push(position + speed, speed)
    } else {
      trail.back_up(position + speed, -speed) catch _ { continue }
    }

    position += speed
  }

  trail
}

spec fn is_exact(trail: Trail<Int>) -> Bool {
  every back in 0..=trail.length() {
    trail.at(back) is some(place)
      and place.behind + place.fraction.numerator == trail.head() - back
      and ((place.fraction.numerator == 0 and place.ahead == place.behind)
        or place.ahead - place.behind == place.fraction.denominator)
  }
}

pub fn standing_still_moves_nobody(edit trail: Trail<Int>, samples: [Int]) {
  claim succeeds
  claim every follower: Follower {
    identical(trail.locate(follower), (old trail).locate(follower))
  }

  for sample in samples {
    trail.push(sample, 0)
    trail.back_up(sample, 0)
  }
}

// ---- No jump is blended ----

// Each sample counts the jumps before it, so a reading across a jump would have two that differ.
// The leader needn't go back through a jump when it backs up past one.
pub fn no_jump_is_blended(take trail: Trail<Int>, steps: [LeaderStep]) -> Trail<Int> {
  proved require trail.length() == 0 or never_blends(trail)

  claim never_blends(result)

  var jumps: Int = (trail.at(0) else panic("a trail has a head")).behind
  for step in steps {
    invariant never_blends(trail) and trail.head() == jumps

    if step is :jump(_) { jumps += 1 }
    step.run(edit trail, jumps)

    // Without this step, the proof takes a long search.
    prove never_blends(trail) by { cases step }
  }

  trail
}

// With no_jump_is_blended, this covers any mix of moves and shunting.
pub fn shunting_blends_no_jump(
  edit front: Trail<Int>,
  edit other: Trail<Int>,
  cut: Int,
  joint: Int,
  sample: Int,
  name: Int,
) -> Trail<Int> {
  proved require never_blends(front) and never_blends(other)

  claim never_blends(front) and never_blends(other)
  claim if succeeds { never_blends(result) }

  _ = front.couple(edit other, joint) catch _ {}
  front.uncouple(cut, sample, name).0
}

spec fn never_blends(trail: Trail<Int>) -> Bool {
  every back in 0..=trail.length() {
    trail.at(back) is some(place) and place.behind == place.ahead
  }
}

// ---- Trimming keeps enough ----

pub fn nobody_falls_off(edit trail: Trail<Int>, follower: Follower, steps: [(LeaderStep, Int)]) {
  require trail.locate(follower) is not none

  claim trail.locate(follower) is not none

  for (step, sample) in steps {
    invariant trail.locate(follower) is not none

    step.run(edit trail, sample)
  }
}

// The leader goes far enough that every follower is the allowance past the tail. Whatever that
// trims, it can then back up by the whole allowance, in any number of pieces.
pub fn the_allowance_is_there(edit trail: Trail<Int>, distance: Distance, pieces: [Distance]) {
  proved require trail.allowance <= trail.length() + distance
  proved require every follower: Follower {
    (trail.distance_of(follower) else 0) + trail.allowance <= trail.length() + distance
  }

  claim if pieces.sum() <= old trail.allowance { succeeds }

  trail.push(0, distance)
  for done, piece in pieces {
    invariant trail.room_to_back_up() >= old trail.allowance - pieces[..done].sum()

    trail.back_up(0, piece)
  }
}

// ---- A follower that has left stays gone ----

// Whatever happens after a follower is removed, it never finds, moves or removes another.
pub fn a_removed_follower_stays_gone(
  edit trail: Trail<Int>,
  gone: Follower,
  edit cars: List<Follower>,
  steps: [TrailStep],
) {
  require trail.distance_of(gone) is not none

  claim succeeds and trail.distance_of(gone) is none and trail.locate(gone) is none

  trail.remove_follower(gone)
  for step in steps {
    invariant trail.has_given_out(gone) and trail.distance_of(gone) is none

    step.run(edit trail, edit cars)
  }
}

// A follower that has left a trail, by being removed or handed over, doesn't come back to it in a
// later shunt, whichever end of a coupling the trail is.
pub fn shunting_brings_nobody_back(
  edit trail: Trail<Int>,
  edit other: Trail<Int>,
  gone: Follower,
  edit cars: List<Follower>,
  steps: [PairStep],
) {
  proved require trail.has_given_out(gone) and trail.distance_of(gone) is none

  claim trail.distance_of(gone) is none

  for step in steps {
    invariant trail.has_given_out(gone) and trail.distance_of(gone) is none

    step.run(edit trail, edit cars, edit other)
  }
}

// ---- A trail's name keeps strangers out, and changes no answer ----

// A follower never reads, moves or removes anything on a trail with another name. The two trails
// may be in any state, and no method changes a name, so this holds whatever they've been through.
pub fn a_stranger_is_refused(
  edit trail: Trail<Int>,
  edit home: Trail<Int>,
  from: Distance,
  to: Distance,
) -> Bool {
  require trail.name != home.name

  claim result and identical(trail, old trail)

  stranger = home.add_follower(from)
  var refusals = 0
  trail.move_follower(stranger, to) catch _ { refusals += 1 }
  trail.remove_follower(stranger) catch _ { refusals += 1 }
  refusals == 2 and trail.distance_of(stranger) is none and trail.locate(stranger) is none
}

pub fn strangers_are_never_equal(
  edit a: Trail<Int>,
  edit b: Trail<Int>,
  distances: (Distance, Distance),
) -> Bool {
  require a.name != b.name

  claim result

  a.add_follower(distances.0) != b.add_follower(distances.1)
}

// Two trails that differ only in their names take the same steps, and give the same answers.
pub fn a_name_changes_no_answer(
  names: (Int, Int),
  start: Int,
  allowance: Distance,
  steps: [TrailStep],
) -> ProofOnly<Bool> {
  claim result

  var a = Trail<Int>.new(start, allowance, names.0), a_cars = List<Follower>()
  var b = Trail<Int>.new(start, allowance, names.1), b_cars = List<Follower>()
  for step in steps {
    invariant a.is_twin_of(b) and a_cars.size == b_cars.size
    invariant every i in 0..a_cars.size { a_cars[i].is_twin_of(b_cars[i], (a.name, b.name)) }

    step.run(edit a, edit a_cars)
    step.run(edit b, edit b_cars)

    // Without this step, the search takes twice as long.
    prove a.is_twin_of(b) by { cases step }
  }

  proof_only(
    a.length() == b.length()
      and a.room_to_back_up() == b.room_to_back_up()
      and (every back: Int { identical(a.at(back), b.at(back)) })
      and every i in 0..a_cars.size { identical(a.locate(a_cars[i]), b.locate(b_cars[i])) }
  )
}

// ---- Carrying straight on saves samples, and loses no track ----

// Returns a copy of the trail that went forward instead.
pub fn carrying_on_keeps_as_much_as_a_push(
  edit trail: Trail<Int>,
  sample: Int,
  distance: Distance,
) -> Trail<Int> {
  claim identical(trail.at(0), result.at(0))
  claim trail.length() == result.length() and trail.room_to_back_up() == result.room_to_back_up()

  var pushed = trail
  pushed.push(sample, distance)
  trail.carry_straight_on(sample, distance)
  pushed
}

// Going forward and then straight on reads as one push of the whole distance, which is returned.
pub fn a_straight_reads_as_one_push(
  edit trail: Trail<Int>,
  samples: (Int, Int),
  first: Distance,
  second: Distance,
) -> Trail<Int> {
  require first > 0, second > 0, first + second <= (1 << 62) - 1

  claim every back: Int { identical(trail.at(back), result.at(back)) }

  var pushed = trail
  pushed.push(samples.1, first + second)
  trail.push(samples.0, first)
  trail.carry_straight_on(samples.1, second)
  prove trail.length() == pushed.length()
  prove every back in 1..=min(first + second, trail.length()) {
    is_between(trail.at(back), (old trail).head(), samples.1, first + second - back, first + second)
  }

  prove trail.went_forward(old trail, first + second)
  pushed
}

pub fn a_straight_gains_at_most_one_sample(edit trail: Trail<Int>, moves: [(Distance, Int)]) {
  claim if (old trail).head_span() + moves.sum(move => move.0) <= (1 << 62) - 1 {
    trail.sample_count() <= (old trail).sample_count() + 1
  }

  for done, (distance, sample) in moves {
    invariant trail.head_span() <= (old trail).head_span() + moves[..done].sum(move => move.0)
    invariant if (old trail).head_span() + moves[..done].sum(move => move.0) <= (1 << 62) - 1 {
      trail.sample_count() <= (old trail).sample_count() + min(trail.head_span(), 1)
    }

    trail.carry_straight_on(sample, distance)
  }
}

// ---- Shunting keeps every car ----

pub fn uncoupling_keeps_every_car(
  edit train: Trail<Int>,
  cut: Int,
  sample: Int,
  name: Int,
) -> (Trail<Int>, List<Handover>) {
  claim if succeeds {
    every follower: Follower {
      (old train).distance_of(follower) is none
        or is_on_one_trail(follower, train, result.0, result.1)
    }
  }

  claim if succeeds {
    every car in result.1 {
      identical(result.0.locate(car.now), (old train).locate(car.was))
    }
  }

  claim every follower: Follower {
    train.distance_of(follower) is none
      or identical(train.locate(follower), (old train).locate(follower))
  }

  train.uncouple(cut, sample, name)
}

pub fn coupling_keeps_every_car(
  edit front: Trail<Int>,
  edit rear: Trail<Int>,
  joint: Int,
) -> List<Handover> {
  claim if succeeds {
    every follower: Follower {
      (old rear).distance_of(follower) is none or is_on_one_trail(follower, rear, front, result)
    }
  }

  claim if succeeds {
    every car in result {
      if (old rear).distance_of(car.was) == 0 {
        identical(front.locate(car.now), (old front).at(joint))
      } else {
        identical(front.locate(car.now), (old rear).locate(car.was))
      }
    }
  }

  claim every follower: Follower {
    if (old front).distance_of(follower) is some(distance) {
      front.distance_of(follower) == distance
        and identical(front.locate(follower), (old front).locate(follower))
    }
  }

  front.couple(edit rear, joint)
}

// Whether a follower is now on exactly one of two trails: where it was, or listed once on the
// other.
spec fn is_on_one_trail(
  follower: Follower,
  left: Trail<Int>,
  joined: Trail<Int>,
  list: [Handover],
) -> Bool {
  (left.distance_of(follower) is none) == (any car in list { car.was == follower })
    and joined.distance_of(follower) is none
    and (every car in list {
      joined.distance_of(car.now) is not none and left.distance_of(car.now) is none
    })
    and every j in 0..list.size {
      every i in 0..j { list[i].was != list[j].was and list[i].now != list[j].now }
    }
}

// Returns the lists of the cars that were dropped, and of those that were picked up.
pub fn coupling_undoes_uncoupling(
  edit train: Trail<Int>,
  cut: Int,
  sample: Int,
  name: Int,
) -> (List<Handover>, List<Handover>) {
  require name != train.name, 0 <= cut <= train.length()

  claim succeeds
  claim train.length() == (old train).length()
  claim train.room_to_back_up() == (old train).room_to_back_up()
  claim every back: Int { identical(train.at(back), (old train).at(back)) }
  claim if succeeds {
    every dropped in result.0 {
      any car in result.1 {
        car.was == dropped.now
          and train.distance_of(car.now) == (old train).distance_of(dropped.was)
      }
    }
  }

  var (rear, dropped) = train.uncouple(cut, sample, name)
  (dropped, train.couple(edit rear, cut))
}

// ---- No call panics or hangs ----

// Each exception is the overflow of a number that no real run is long enough to fill:
// - odometer_after adds a move to the 128-bit odometer.
// - rebased converts the rear's odometers to the front's, so only coupling needs it. Nothing bounds
//   either trail's odometer, so the result can't be proved to fit.
// - new_id counts the followers that a trail has ever given out.
// - count_one_more counts the entries of a SortedMap, up to 2^48. Followers.by_distance has one for
//   each follower that's on the trail now.

pub fn no_change_panics_or_hangs(
  edit trail: Trail<Int>,
  edit cars: List<Follower>,
  step: TrailStep,
) {
  claim never panics except [
    history.History.odometer_after,
    followers.Followers.new_id,
    sorted.SortedMap.count_one_more,
  ]
  claim terminates

  step.run(edit trail, edit cars)
}

pub fn no_shunt_panics_or_hangs(
  edit trail: Trail<Int>,
  edit other: Trail<Int>,
  edit cars: List<Follower>,
  step: PairStep,
) {
  claim never panics except [
    history.History.odometer_after,
    history.rebased,
    followers.Followers.new_id,
    sorted.SortedMap.count_one_more,
  ]
  claim terminates

  step.run(edit trail, edit cars, edit other)
}

// However far the leader is asked to back up, it either does so or is refused.
pub fn backing_up_has_an_answer(edit trail: Trail<Int>, sample: Int, distance: Int) {
  require distance >= 0

  claim fails == (distance > (old trail).room_to_back_up())
  claim never panics
  claim terminates

  trail.back_up(sample, distance)
}

pub fn no_other_call_panics_or_hangs(trail: Trail<Int>, follower: Follower, back: Int) {
  claim never panics
  claim terminates

  _ = Trail<Int>.new(0, trail.allowance, trail.name)
  _ = (trail.length(), trail.room_to_back_up(), trail.distance_of(follower), trail.locate(follower))
  if trail.at(back) is some(place) {
    _ = (place.fraction.to_float(), place.fraction.between(place.behind, place.ahead))
  }
}
