// The followers of one trail, and how far behind the head each one is.

import sorted { SortedMap }
import ./reading { Distance }

// Names a follower. Nothing ties it to one trail, so use it only with the trail that it came from.
pub type Follower { id: Int }

Follower is Equal

// by_distance has a (distance, id) for each follower, so that moving or removing the farthest one
// doesn't take a search for the next. Ids are never reused.
pub type Followers {
  distances: Map<Int, Distance>,
  by_distance: SortedMap<(Int, Int), ()>,
  next_id: Int,
}

pub fn Followers.new() -> Followers {
  Followers { distances: Map(), by_distance: SortedMap.new(), next_id: 0 }
}

pub fn Followers.add(edit self, distance: Distance) -> Follower {
  id = @next_id
  @next_id += 1
  @distances[id] = distance
  _ = @by_distance.put((distance, id), ())
  Follower { id }
}

// Returns false if there's no such follower.
pub fn Followers.move(edit self, follower: Follower, distance: Distance) -> Bool {
  previous = @distance_of(follower) else return false
  @distances[follower.id] = distance
  _ = @by_distance.remove((previous, follower.id))
  _ = @by_distance.put((distance, follower.id), ())
  true
}

// Returns false if there's no such follower.
pub fn Followers.remove(edit self, follower: Follower) -> Bool {
  distance = @distances.swap_remove(follower.id) else return false
  _ = @by_distance.remove((distance, follower.id))
  true
}

pub fn Followers.distance_of(self, follower: Follower) -> Distance? { @distances.get(follower.id) }

// Returns the farthest follower's distance, or 0 if there are no followers.
pub fn Followers.farthest(self) -> Distance {
  if @by_distance.last() is some(entry) { entry.key.0 } else { 0 }
}
