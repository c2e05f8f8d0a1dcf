// The followers of one trail, and how far behind the head each one is.

import sorted { SortedMap }
import ./peak { Peak }
import ./reading { Distance, max_distance }

// Stands for a follower. A trail with a different name from the one that made it doesn't know it.
pub type Follower { trail_name: Int, id: Int }

Follower is Equal

// A follower that went to another trail: what it `was` on the one that it left, and what stands for
// it `now`.
pub data Handover { was: Follower, now: Follower }

// Which followers go to another trail. Coupling takes everybody, even one at the very head, and
// uncoupling takes those that are farther than the cut.
pub type Leaving = everybody | farther_than(Int)

// by_distance has a (distance, id) for each follower, so that moving or removing the farthest one
// doesn't take a search for the next. Ids are never reused.
pub type Followers {
  pub readonly trail_name: Int,
  distances: Map<Int, Distance>,
  peak: Peak,
  by_distance: SortedMap<(Int, Int), ()>,
  next_id: Int,
}
  claim @by_distance.is_valid()
  claim every id, distance in @distances { id < @next_id and @by_distance.has((distance, id)) }
  claim every entry in @by_distance.entries() { @distances.get(entry.key.1) == entry.key.0 }
  claim every method { @reuses_no_follower_of(old self) }

pub fn Followers.new(trail_name: Int) -> Followers {
  claim result.trail_name == trail_name
  claim every follower: Follower { result.distance_of(follower) is none }

  Followers {
    trail_name,
    distances: Map(),
    peak: Peak.new(),
    by_distance: SortedMap.new(),
    next_id: 0,
  }
}

pub fn Followers.add(edit self, distance: Distance) -> Follower {
  claim (old self).distance_of(result) is none and @distance_of(result) == distance
  claim not (old self).has_given_out(result) and @has_given_out(result)
  claim @differs_only_in(result, old self)

  id = @new_id()
  @distances[id] = distance
  _ = @by_distance.put((distance, id), ())
  Follower { trail_name: @trail_name, id }
}

// This is a function of its own so that proved.stet can allow its overflow, and no other panic.
fn Followers.new_id(edit self) -> Int {
  id = @next_id
  @next_id += 1
  id
}

// Returns false if there's no such follower.
pub fn Followers.move(edit self, follower: Follower, distance: Distance) -> Bool {
  claim result == ((old self).distance_of(follower) is not none)
  claim if result { @distance_of(follower) == distance } else { identical(self, old self) }
  claim @differs_only_in(follower, old self)

  previous = @distance_of(follower) else return false
  @distances[follower.id] = distance
  _ = @by_distance.remove((previous, follower.id))
  _ = @by_distance.put((distance, follower.id), ())
  true
}

// Returns false if there's no such follower.
pub fn Followers.remove(edit self, follower: Follower) -> Bool {
  claim result == ((old self).distance_of(follower) is not none)
  claim @distance_of(follower) is none
  claim @differs_only_in(follower, old self)

  distance = @distance_of(follower) else return false
  _ = @distances.swap_remove(follower.id)
  _ = @by_distance.remove((distance, follower.id))
  if @peak.should_shrink_to(@distances.size) { @distances.shrink_to_fit() }
  true
}

// Moves each follower that's leaving to `other`, and adds `shift` to its distance.
pub fn Followers.hand_over(
  edit self,
  edit other: Followers,
  leaving: Leaving,
  shift: Int,
) -> List<Handover> {
  // Each new distance has to be in range, from the nearest that could leave to the farthest.
  require match leaving {
    :everybody => shift >= 0
    :farther_than(cut) => cut + 1 + shift >= 0
  }

  require @is_empty() or @farthest() + shift <= max_distance

  claim @gave_up(result, old self, leaving)
  claim other.took_in(result, old other, old self, shift)
  claim other.reuses_no_follower_of(old other)

  var handovers = List<Handover>()
  leavers = @leavers(leaving)
  for done, (distance, id) in leavers {
    invariant handovers.size == done
    invariant @trail_name == old @trail_name and other.trail_name == old other.trail_name
    invariant @next_id == old @next_id and other.next_id == old other.next_id + done
    invariant every i in 0..done {
      handovers[i].was.trail_name == @trail_name
        and handovers[i].was.id == leavers[i].1
        and handovers[i].now.trail_name == other.trail_name
        and handovers[i].now.id == old other.next_id + i
    }

    invariant every i in 0..done { @distance_of(handovers[i].was) is none }
    invariant every i in 0..done { other.distance_of(handovers[i].now) == leavers[i].0 + shift }
    invariant every follower: Follower {
      @distance_of(follower) == (old self).distance_of(follower)
        or any car in handovers { car.was == follower }
    }

    invariant every follower: Follower {
      other.distance_of(follower) == (old other).distance_of(follower)
        or any car in handovers { car.now == follower }
    }

    was = Follower { trail_name: @trail_name, id }
    _ = @remove(was)
    handovers.push(Handover { was, now: other.add(distance + shift) })
  }

  handovers
}

// Returns the (distance, id) of each follower that's leaving, in ascending order.
fn Followers.leavers(self, leaving: Leaving) -> List<(Int, Int)> {
  claim every key in result { leaving.includes(key.0) and @distances.get(key.1) == key.0 }
  claim every id, distance in @distances {
    if leaving.includes(distance) { result.has((distance, id)) }
  }

  claim every j in 0..result.size {
    every i in 0..j { result[i] < result[j] }
  }

  match leaving {
    :everybody => @by_distance.keys()
    :farther_than(cut) =>
      @by_distance.iter().greater_than((cut, Int.max_value())).map((key, _) => key)
  }
}

// Every trail counts its ids from 0, so an id means nothing until this has checked whose it is.
pub fn Followers.distance_of(self, follower: Follower) -> Distance? {
  if follower.trail_name != @trail_name { return none }
  @distances.get(follower.id)
}

pub fn Followers.is_empty(self) -> Bool {
  claim result == every follower: Follower { @distance_of(follower) is none }

  prove every id, _ in @distances {
    @distance_of(Follower { trail_name: @trail_name, id }) is not none
  }

  @distances.is_empty()
}

// Returns the farthest follower's distance, or 0 if there are no followers.
pub fn Followers.farthest(self) -> Distance {
  claim every follower: Follower { (@distance_of(follower) else 0) <= result }
  claim result == 0 or any follower: Follower { @distance_of(follower) == result }

  entry = @by_distance.last() else return 0
  prove @distance_of(Follower { trail_name: @trail_name, id: entry.key.1 }) == entry.key.0
  entry.key.0
}

// Whether this follower has been given out, even if it has since been removed.
pub spec fn Followers.has_given_out(self, follower: Follower) -> Bool {
  follower.trail_name == @trail_name and follower.id < @next_id
}

// Whether each follower that had been given out still counts as given out, so that it can't be
// given out again, and each one that had left is still gone.
pub spec fn Followers.reuses_no_follower_of(self, before: Followers) -> Bool {
  every follower: Follower {
    if before.has_given_out(follower) {
      @has_given_out(follower)
        and if before.distance_of(follower) is none { @distance_of(follower) is none }
    }
  }
}

pub spec fn Followers.differs_only_in(self, follower: Follower, before: Followers) -> Bool {
  every other: Follower {
    other == follower or @distance_of(other) == before.distance_of(other)
  }
}

spec fn Leaving.includes(self, distance: Int) -> Bool {
  match self {
    :everybody => true
    :farther_than(cut) => distance > cut
  }
}

// Whether the list has each follower that was leaving just once, by distance and then by when it
// joined, and those are gone, and the rest are as they were.
pub spec fn Followers.gave_up(self, list: [Handover], before: Followers, leaving: Leaving) -> Bool {
  (every car in list {
    before.distance_of(car.was) is some(distance) and leaving.includes(distance)
  })
    and (every j in 0..list.size {
      every i in 0..j { before.rank(list[i].was) < before.rank(list[j].was) }
    })
    and every follower: Follower {
      if before.distance_of(follower) is some(distance) and leaving.includes(distance) {
        @distance_of(follower) is none and any car in list { car.was == follower }
      } else {
        @distance_of(follower) == before.distance_of(follower)
      }
    }
}

spec fn Followers.rank(self, follower: Follower) -> (Int, Int) {
  (@distance_of(follower) else 0, follower.id)
}

// Whether a new follower has joined for each one in the list, in order, and `shift` farther back
// than it was in `source`, and the rest are as they were.
pub spec fn Followers.took_in(
  self,
  list: [Handover],
  before: Followers,
  source: Followers,
  shift: Int,
) -> Bool {
  (every car in list {
    not before.has_given_out(car.now)
      and source.distance_of(car.was) is some(distance)
      and @distance_of(car.now) == distance + shift
  })
    and (every j in 0..list.size {
      every i in 0..j { list[i].now.id < list[j].now.id }
    })
    and every follower: Follower {
      @distance_of(follower) == before.distance_of(follower)
        or any car in list { car.now == follower }
    }
}

// Whether these are the same in all but their trail's name.
pub spec fn Followers.is_twin_of(self, other: Followers) -> Bool {
  identical(self, Followers { ..other, trail_name: @trail_name })
}

// Whether two followers have the same id, and come from trails with these names.
pub spec fn Follower.is_twin_of(self, other: Follower, names: (Int, Int)) -> Bool {
  @id == other.id and (@trail_name, other.trail_name) == names
}
