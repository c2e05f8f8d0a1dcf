// A history of a leader's path, read by distance behind its head, for train cars, towed carts and
// ribbons that have to go exactly where the leader went.
//
// The trail retracts when the leader backs up, and keeps only what its followers need. It never
// looks inside a sample, so blending two of them is up to the caller.

pub module

// A user's release proves this again, and fails if the program can reach a `proved require`. So
// use a plain `require` in this module and the ones that it imports.
must only panic explicitly

import ./followers { Followers }
import ./history { History }
import ./reading { is_between, is_on, max_distance }

pub type Distance = reading.Distance
pub type Follower = followers.Follower
pub type Fraction = reading.Fraction
pub type Handover = followers.Handover
pub type Reading<T> = reading.Reading<T>

pub type Trail<T: Owned> {
  history: History<T>,
  followers: Followers,
  pub readonly allowance: Distance,
  pub readonly name: Int,
}
  claim @history.length <= Int.max_value()
  claim @history.ends_at_tail()
  claim @followers.trail_name == @name
  claim every method { @name == old @name }
  claim every method { @followers.reuses_no_follower_of(old @followers) }

// The leader was asked to back up by `distance`, and there was only `room` for less.
pub data NoRoom { distance: Int, room: Int }

NoRoom is Shown {
  fn text(self) -> Text {
    "can't back up by {@distance}, as the trail only has room for {@room}"
  }
}

// The follower has been removed, or came from a trail with a different name.
pub data UnknownFollower {}

UnknownFollower is Shown {
  fn text(self) -> Text { "the trail has no such follower" }
}

// Why uncoupling or coupling was refused. If several apply, it's the first. The last two are only
// for coupling.
pub type CantShunt = same_name | off_the_trail | follower_in_the_way | too_long

CantShunt is Shown {
  fn text(self) -> Text {
    match self {
      :same_name => "the two trails have the same name"
      :off_the_trail => "the trail doesn't reach that distance"
      :follower_in_the_way => "the front trail has a follower behind the joint"
      :too_long => "the coupled train would be too long"
    }
  }
}

// Starts a trail at the leader's first sample. The allowance is how much history is kept behind the
// farthest follower. It has to cover backing up, letting a follower out, and coming back for a
// dropped car, as README.md explains. A trail knows only the followers that were made under its
// name, so give each of several trails a different one.
pub fn Trail.new(take start: T, allowance: Distance = 0, name: Int = 0) -> Trail<T> {
  claim result.length() == 0 and result.allowance == allowance and result.name == name
  claim identical(result.head(), old start)
  claim every follower: Follower { result.distance_of(follower) is none }

  Trail { history: History.new(start), followers: Followers.new(name), allowance, name }
}

// Records that the leader went `distance` forward, and is now at `sample`. A distance of 0 is a
// stop, which changes nothing, so its sample is dropped.
pub fn Trail.push(edit self, take sample: T, distance: Distance) {
  claim if distance == 0 {
    identical(self, old self)
  } else {
    @went_forward(old self, distance) and identical(@head(), old sample)
  }

  claim every back in 1..=min(distance, @length()) {
    is_between(@at(back), (old self).head(), old sample, distance - back, distance)
  }

  claim distance == 0 or @history.straight_part() == min(distance, @length())

  if distance == 0 { return }
  reach = @reach()
  @history.advance(sample, distance)
  @history.trim(reach)
}

// Goes forward as `push` does, but `sample` takes the place of the head's, so the stretch that ends
// there gets longer. It's for the caller to judge that the track is straight. This is just a `push`
// if no stretch ends at the head, as after a jump or backing up, or if the denominator would pass
// the largest Distance.
pub fn Trail.carry_straight_on(edit self, take sample: T, distance: Distance) {
  claim if distance == 0 {
    identical(self, old self)
  } else {
    @went_straight_on(old self, distance) and identical(@head(), old sample)
  }

  if distance == 0 { return }
  reach = @reach()
  @history.lengthen(sample, distance)
  @history.trim(reach)
}

// Records that the leader jumped to `sample`, which will never be blended with an earlier one. If
// the jump counts as some distance, each follower waits that long at the takeoff.
pub fn Trail.jump(edit self, take sample: T, distance: Distance = 0) {
  claim @went_forward(old self, distance) and identical(@head(), old sample)
  claim every back in 1..=min(distance, @length()) { is_on(@at(back), (old self).head()) }

  reach = @reach()
  @history.jump(sample, distance)
  @history.trim(reach)
}

// Records that the leader went `distance` backward, and is now at `sample`. The followers go back
// the way they came. It fails, and changes nothing, if that's more than room_to_back_up(),
// which may be too large for a Distance.
pub fn Trail.back_up(edit self, take sample: T, distance: Int) fails NoRoom {
  require distance >= 0

  claim fails == (distance > (old self).room_to_back_up())
  claim if fails NoRoom(refusal) {
    refusal.distance == distance and refusal.room == (old self).room_to_back_up()
  }

  claim if fails or distance == 0 {
    identical(self, old self)
  } else {
    @went_back(old self, distance) and identical(@head(), old sample)
  }

  room = @room_to_back_up()
  if distance > room { fail NoRoom { distance, room } }
  @history.retract(sample, distance)
}

// Returns how far the leader can back up before the farthest follower would leave the trail.
pub fn Trail.room_to_back_up(self) -> Int {
  claim 0 <= result <= @length()
  claim result == 0
    or every follower: Follower { (@distance_of(follower) else 0) + result <= @length() }

  // Any more would leave the head or some follower off the trail.
  claim result == @length()
    or any follower: Follower { (@distance_of(follower) else 0) + result >= @length() }

  max(@length() - @followers.farthest(), 0)
}

// Returns how far behind the head the trail can be read.
pub fn Trail.length(self) -> Int { Int(@history.length) }

// Returns the place that's `distance` behind the head, or none if that's outside 0 to length().
pub fn Trail.at(self, distance: Int) -> Reading<T>? {
  claim (result is not none) == (0 <= distance <= @length())
  claim if distance == 0 { is_on(result, @head()) }

  @history.at(distance)
}

// Returns where a follower is, or none if the trail doesn't reach it yet or doesn't know it.
pub fn Trail.locate(self, follower: Follower) -> Reading<T>? {
  claim if @distance_of(follower) is some(distance) {
    identical(result, @at(distance))
  } else {
    result is none
  }

  @at(try @distance_of(follower))
}

// Registers a follower. Trimmed history doesn't come back, so one that's farther than length() has
// no reading until the leader has gone the difference.
pub fn Trail.add_follower(edit self, distance: Distance) -> Follower {
  claim (old self).distance_of(result) is none and @distance_of(result) == distance
  claim not (old self).has_given_out(result) and @has_given_out(result)
  claim @differs_only_in(result, old self)

  @followers.add(distance)
}

// Changes how far behind the head a follower is.
pub fn Trail.move_follower(edit self, follower: Follower, distance: Distance)
    fails UnknownFollower {
  claim fails == ((old self).distance_of(follower) is none)
  claim if succeeds { @distance_of(follower) == distance } else { identical(self, old self) }
  claim @differs_only_in(follower, old self)

  if not @followers.move(follower, distance) { fail UnknownFollower {} }
}

// Removes a follower. The history that only it needed is kept until the leader next goes forward,
// carries straight on or jumps, so another can take its place.
pub fn Trail.remove_follower(edit self, follower: Follower) fails UnknownFollower {
  claim fails == ((old self).distance_of(follower) is none)
  claim @distance_of(follower) is none and @differs_only_in(follower, old self)
  claim if fails { identical(self, old self) }

  if not @followers.remove(follower) { fail UnknownFollower {} }
}

// Returns how far behind the head a follower is, or none if it has been removed or came from a
// trail with a different name.
pub fn Trail.distance_of(self, follower: Follower) -> Distance? { @followers.distance_of(follower) }

// Cuts the train `cut` behind the head. Returns a trail called `name`, which has `sample` as its
// head and a copy of the path behind the cut. The followers that are farther than the cut go to it,
// and are listed nearest first, with ties in the order that they joined. This trail keeps its path.
pub fn Trail.uncouple<T: Owned + Copy>(
  edit self,
  cut: Int,
  take sample: T,
  name: Int,
) -> (Trail<T>, List<Handover>) fails CantShunt {
  claim fails == (name == @name or not 0 <= cut <= @length())
  claim if fails CantShunt(refusal) {
    refusal == if name == @name { :same_name } else { :off_the_trail }
  }

  claim if fails { identical(self, old self) } else { @has_path_of(old self) }
  claim if succeeds {
    result.0.name == name
      and result.0.allowance == @allowance
      and identical(result.0.head(), old sample)
  }

  claim if succeeds { @ends_with(result.0, cut) }
  claim if succeeds {
    @followers.gave_up(result.1, old @followers, :farther_than(cut))
      and result.0.followers.took_in(result.1, Followers.new(name), old @followers, -cut)
  }

  if name == @name { fail :same_name }
  if not 0 <= cut <= @length() { fail :off_the_trail }

  var dropped = Followers.new(name)
  handovers = @followers.hand_over(edit dropped, :farther_than(cut), shift: -cut)
  history = @history.copy_behind(cut, sample)
  (Trail { history, followers: dropped, allowance: @allowance, name }, handovers)
}

// Joins `rear` on, with its head `joint` behind this one's. A copy of its path replaces what's
// behind the joint, and it keeps its own. All its followers come here, and are listed as `uncouple`
// lists them. A rear that has none just lays track to back into.
pub fn Trail.couple<T: Owned + Copy>(edit self, edit rear: Trail<T>, joint: Int) -> List<Handover>
    fails CantShunt {
  claim fails == ((old self).why_not_couple(old rear, joint) is not none)
  claim if fails CantShunt(refusal) { (old self).why_not_couple(old rear, joint) == refusal }
  claim if fails { identical(self, old self) and identical(rear, old rear) }
  claim @allowance == old @allowance and rear.name == old rear.name and rear.has_path_of(old rear)
  claim rear.followers.reuses_no_follower_of(old rear.followers)
  claim every back in 0..=joint { identical(@at(back), (old self).at(back)) }
  claim if succeeds { @ends_with(old rear, joint) }
  claim if succeeds {
    rear.followers.gave_up(result, old rear.followers, :everybody)
      and @followers.took_in(result, old @followers, old rear.followers, joint)
  }

  if rear.name == @name { fail :same_name }
  if not 0 <= joint <= @length() { fail :off_the_trail }
  if @followers.farthest() > joint { fail :follower_in_the_way }
  if not rear.fits_behind(joint) { fail :too_long }

  @history.replace_behind(joint, rear.history)
  rear.followers.hand_over(edit @followers, :everybody, shift: joint)
}

// Whether the length and every follower's distance would be in range with `joint` added. The joint
// itself needn't be a Distance, if there are no followers.
fn Trail.fits_behind(self, joint: Int) -> Bool {
  joint <= Int.max_value() - @length()
    and (@followers.is_empty() or joint <= max_distance - @followers.farthest())
}

// Returns how much history trimming has to keep.
fn Trail.reach(self) -> Int { @followers.farthest() + @allowance }

// The claims above are written in terms of these definitions, which are never compiled.

// The sample that the leader is at.
pub spec fn Trail.head(self) -> T { @history.head() }

// The denominator of the stretch that ends at the head, or 0 if none does.
pub spec fn Trail.head_span(self) -> Int { @history.head_span() }

// How many samples are in memory.
pub spec fn Trail.sample_count(self) -> Int { @history.sample_count() }

// Whether this follower has been given out, even if it has since been removed.
pub spec fn Trail.has_given_out(self, follower: Follower) -> Bool {
  @followers.has_given_out(follower)
}

// Whether the old path is `distance` farther behind the head, and is kept for just as far as the
// farthest follower plus the allowance.
pub spec fn Trail.went_forward(self, before: Trail<T>, distance: Int) -> Bool {
  @length() == min(before.length() + distance, before.followers.farthest() + before.allowance)
    and @is_shifted(before, distance)
}

// The same, except that the stretch which ended at the head now runs on to the new one, if it can.
pub spec fn Trail.went_straight_on(self, before: Trail<T>, distance: Int) -> Bool {
  @length() == min(before.length() + distance, before.followers.farthest() + before.allowance)
    and @history.is_lengthened(before.history, distance)
    and identical(@followers, before.followers)
    and @allowance == before.allowance
}

// Whether the old path is `distance` nearer to the head, and none was lost from its tail.
pub spec fn Trail.went_back(self, before: Trail<T>, distance: Int) -> Bool {
  @length() == before.length() - distance and @is_shifted(before, -distance)
}

spec fn Trail.is_shifted(self, before: Trail<T>, moved: Int) -> Bool {
  @history.is_shifted(before.history, moved)
    and identical(@followers, before.followers)
    and @allowance == before.allowance
}

// Whether the path, the allowance and all the other followers are as they were.
pub spec fn Trail.differs_only_in(self, follower: Follower, before: Trail<T>) -> Bool {
  @followers.differs_only_in(follower, before.followers)
    and identical(@history, before.history)
    and @allowance == before.allowance
}

// Whether the path and the allowance are as they were.
pub spec fn Trail.has_path_of(self, before: Trail<T>) -> Bool {
  identical(@history, before.history) and @allowance == before.allowance
}

// Whether the path behind `place` is exactly the one behind the rear's head.
pub spec fn Trail.ends_with(self, rear: Trail<T>, place: Int) -> Bool {
  @length() == place + rear.length()
    and every back in 1..=rear.length() { identical(@at(place + back), rear.at(back)) }
}

pub spec fn Trail.why_not_couple(self, rear: Trail<T>, joint: Int) -> CantShunt? {
  if rear.name == @name { return :same_name }
  if not 0 <= joint <= @length() { return :off_the_trail }
  if @has_follower_beyond(joint) { return :follower_in_the_way }
  if rear.has_follower_beyond((1 << 62) - 1 - joint) or joint + rear.length() > Int.max_value() {
    return :too_long
  }

  none
}

spec fn Trail.has_follower_beyond(self, limit: Int) -> Bool {
  any follower: Follower {
    @distance_of(follower) is some(distance) and distance > limit
  }
}

// Whether two trails are the same in all but name.
pub spec fn Trail.is_twin_of(self, other: Trail<T>) -> Bool {
  @followers.is_twin_of(other.followers)
    and identical(@history, other.history)
    and @allowance == other.allowance
}

// Whatever a trail has been through, each sample that it holds is in some reading. So their number
// depends on its length, and not on how long the leader has run, idled or jumped.
pub proof fn unreachable_samples_are_gone(trail: Trail<Int>) {
  claim trail.history.shows_every_sample()
  claim trail.history.sample_count() <= 2 * trail.length() + 1

  trail.history.wastes_nothing()
}
