import ./helpers { largest, shown }

// Returns a trail with an allowance of 5 and a cart 20 behind. Each sample is its own place on a
// straight line, and the leader has gone to `end` in steps of 10.
fn towing(end: Int) -> (Trail<Int>, Follower) {
  var trail = Trail<Int>.new(0, allowance: 5)
  cart = trail.add_follower(20)
  for place in 10..=end by 10 { trail.push(place, 10) }
  (trail, cart)
}

test "a follower has no reading until the trail reaches it" {
  var (trail, cart) = towing(10)
  trail.push(19, 9)
  expect trail.locate(cart) is none
  trail.push(20, 1)
  expect shown(trail.locate(cart)) == "0-10 0/10"
}

test "the trail keeps just the farthest follower's distance plus the allowance" {
  (trail, _) = towing(100)
  expect trail.length() == 25 and trail.room_to_back_up() == 5
  expect shown(trail.at(25)) == "70-80 5/10"
  expect trail.at(26) is none
}

test "the allowance can be used in pieces, and is earned back by going forward" {
  var (trail, cart) = towing(100)
  trail.back_up(97, 3)
  expect trail.back_up(94, 3) fails NoRoom { distance: 3, room: 2 }
  expect shown(trail.at(0)) == "97" and shown(trail.locate(cart)) == "70-80 7/10"
  trail.back_up(95, 2)
  expect shown(trail.locate(cart)) == "70-80 5/10" and trail.room_to_back_up() == 0
  trail.push(99, 4)
  expect trail.room_to_back_up() == 4
}

test "a trail that hasn't reached its farthest follower can stand still, but can't back up" {
  var (trail, _) = towing(10)
  trail.back_up(10, 0)
  expect trail.back_up(9, 1) fails NoRoom { distance: 1, room: 0 }
}

test "a follower that the trail hasn't reached stops the leader backing up, until it's passed" {
  var trail = Trail<Int>.new(0, allowance: 50)
  cart = trail.add_follower(100)
  trail.push(30, 30)
  expect trail.back_up(20, 10) fails NoRoom { distance: 10, room: 0 }
  trail.push(150, 120)
  trail.back_up(100, 50)
  expect shown(trail.locate(cart)) == "0-30 0/30"
}

test "with no followers, the head can back up by the allowance" {
  var trail = Trail<Int>.new(0, allowance: 5)
  trail.push(100, 100)
  expect trail.back_up(94, 6) fails NoRoom { distance: 6, room: 5 }
  trail.back_up(95, 5)
  expect trail.length() == 0
}

test "by default there's no allowance, and a jump has no distance" {
  var trail = Trail<Int>.new(0)
  cart = trail.add_follower(3)
  trail.push(10, 10)
  expect trail.back_up(9, 1) fails NoRoom { distance: 1, room: 0 }
  trail.jump(50)
  expect shown(trail.locate(cart)) == "0-10 7/10"
}

test "a trail has the name that it was given, or else 0" {
  name = each(Int.min_value(), -1, 7, Int.max_value())
  expect Trail<Int>.new(0, 5, name).name == name and Trail<Int>.new(0, 5).name == 0
}

test "a follower that's added behind what's kept waits for the trail to grow" {
  var (trail, _) = towing(100)
  caboose = trail.add_follower(30)
  expect trail.locate(caboose) is none
  trail.push(105, 5)
  expect shown(trail.locate(caboose)) == "70-80 5/10"
}

test "a removed follower's history lasts until the leader moves on" {
  var (trail, cart) = towing(100)
  trail.remove_follower(cart)
  trail.push(100, 0)
  expect trail.locate(cart) is none and trail.length() == 25
  trail.push(101, 1)
  expect trail.length() == 5
}

test "a follower can be moved, unless it has been removed" {
  var (trail, cart) = towing(100)
  trail.move_follower(cart, 3)
  expect shown(trail.locate(cart)) == "90-100 7/10" and trail.room_to_back_up() == 22
  trail.remove_follower(cart)
  expect trail.move_follower(cart, 1) fails UnknownFollower {}
  expect trail.remove_follower(cart) fails UnknownFollower {}
}

test "a removed follower stays unknown, however many come and go" {
  var trail = Trail<Int>.new(0), removed = List<Follower>()
  if each(false, true) { _ = trail.add_follower(0) }  // Whether one follower stays throughout.
  for _ in 0..300 {
    cart = trail.add_follower(0)
    expect removed.all(gone => gone != cart and trail.locate(gone) is none)
    trail.remove_follower(cart)
    removed.push(cart)
  }
}

test "the largest distances work, and the leader's total can pass an Int's range" {
  var trail = Trail<Int>.new(0, allowance: largest)
  cart = trail.add_follower(largest)
  for n in 1..=10 { trail.push(n, largest) }
  expect trail.length() == 2 * largest
  trail.back_up(10, 1)
  expect shown(trail.locate(cart)) == "8-9 {largest - 1}/{largest}"
  trail.jump(11, largest)
  expect shown(trail.locate(cart)) == "10"
}

test "the leader can back up by all of its room, even if that's more than one push can go" {
  var trail = Trail<Int>.new(0, allowance: largest)
  cart = trail.add_follower(5)
  trail.push(1, largest)
  trail.push(2, 5)
  trail.remove_follower(cart)
  trail.back_up(0, trail.room_to_back_up())
  expect trail.length() == 0
}

test "backing up by more than the largest distance is refused if there is no room" {
  var (trail, _) = towing(100)
  distance = each(1 << 62, Int.max_value())
  expect trail.back_up(0, distance) fails NoRoom { room: 5, .. }
}

test "a refusal to back up says how much room there was" {
  expect "{NoRoom { distance: 3, room: 2 }}"
    == "can't back up by 3, as the trail only has room for 2"
}

expect "{UnknownFollower {}}" == "the trail has no such follower"
