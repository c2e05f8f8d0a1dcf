// A history of a leader's path, read by distance behind its head, for train cars, towed carts and
// ribbons that have to go exactly where the leader went.
//
// The trail retracts when the leader backs up, and keeps only what its followers need. It never
// looks inside a sample, so blending two of them is up to the caller.

pub module

import ./followers { Followers }
import ./history { History }
import ./reading

pub type Distance = reading.Distance
pub type Follower = followers.Follower
pub type Fraction = reading.Fraction
pub type Reading<T> = reading.Reading<T>

pub type Trail<T: Owned> {
  history: History<T>,
  followers: Followers,
  pub readonly allowance: Distance,
}

// The leader was asked to back up by `distance`, and there was only `room` for less.
pub data NoRoom { distance: Distance, room: Int }

NoRoom is Shown {
  fn text(self) -> Text {
    "can't back up by {@distance}, as the trail only has room for {@room}"
  }
}

pub data UnknownFollower {}

UnknownFollower is Shown {
  fn text(self) -> Text { "the trail has no such follower" }
}

// Starts a trail at the leader's first sample. The allowance is how far the leader may need to back
// up, which is how much history is kept behind the farthest follower.
pub fn Trail.new(take start: T, allowance: Distance = 0) -> Trail<T> {
  Trail { history: History.new(start), followers: Followers.new(), allowance }
}

// Records that the leader went `distance` forward, and is now at `sample`. A distance of 0 is a
// stop, which changes nothing, so its sample is dropped.
pub fn Trail.push(edit self, take sample: T, distance: Distance) {
  if distance == 0 { return }
  @history.advance(sample, distance)
  @history.trim(@reach())
}

// Records that the leader jumped to `sample`, which will never be blended with an earlier one. If
// the jump counts as some distance, each follower waits that long at the takeoff.
pub fn Trail.jump(edit self, take sample: T, distance: Distance = 0) {
  @history.jump(sample, distance)
  @history.trim(@reach())
}

// Records that the leader went `distance` backward, and is now at `sample`. The followers go back
// the way they came. It fails, and changes nothing, if that's more than room_to_back_up().
pub fn Trail.back_up(edit self, take sample: T, distance: Distance) fails NoRoom {
  room = @room_to_back_up()
  if distance > room { fail NoRoom { distance, room } }
  @history.retract(sample, distance)
}

// Returns how far the leader can back up before the farthest follower would leave the trail.
pub fn Trail.room_to_back_up(self) -> Int { max(@length() - @followers.farthest(), 0) }

// Returns how far behind the head the trail can be read.
pub fn Trail.length(self) -> Int { Int(@history.length) }

// Returns the place that's `distance` behind the head, or none if that's outside 0 to length().
pub fn Trail.at(self, distance: Int) -> Reading<T>? { @history.at(distance) }

// Returns where a follower is, or none if the trail doesn't reach it yet or it has been removed.
pub fn Trail.locate(self, follower: Follower) -> Reading<T>? { @at(try @distance_of(follower)) }

// Registers a follower. Trimmed history doesn't come back, so one that's farther than length() has
// no reading until the leader has gone the difference.
pub fn Trail.add_follower(edit self, distance: Distance) -> Follower { @followers.add(distance) }

// Changes how far behind the head a follower is.
pub fn Trail.move_follower(edit self, follower: Follower, distance: Distance)
    fails UnknownFollower {
  if not @followers.move(follower, distance) { fail UnknownFollower {} }
}

// Removes a follower. The history that only it needed is kept until the leader next goes forward or
// jumps, so another can take its place.
pub fn Trail.remove_follower(edit self, follower: Follower) fails UnknownFollower {
  if not @followers.remove(follower) { fail UnknownFollower {} }
}

// Returns how far behind the head a follower is, or none if it has been removed.
pub fn Trail.distance_of(self, follower: Follower) -> Distance? { @followers.distance_of(follower) }

// Returns how much history trimming has to keep.
fn Trail.reach(self) -> Int { @followers.farthest() + @allowance }
