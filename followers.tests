test "the farthest distance tracks adding, moving and removing" {
  var followers = Followers.new(trail_name: 0)
  expect followers.farthest() == 0
  far = followers.add(30)
  near = followers.add(10)
  expect followers.farthest() == 30
  expect followers.move(far, 5) and followers.farthest() == 10
  expect followers.remove(near) and followers.farthest() == 5
  expect followers.remove(far) and followers.farthest() == 0
}

test "removing one of two followers that tie leaves the other's distance" {
  var followers = Followers.new(trail_name: 0)
  first = followers.add(30)
  _ = followers.add(30)
  expect followers.remove(first) and followers.farthest() == 30
}

test "a removed follower isn't mistaken for a later one" {
  var followers = Followers.new(trail_name: 0)
  gone = followers.add(10)
  expect followers.remove(gone)
  later = followers.add(20)
  expect followers.distance_of(gone) is none
  expect not followers.move(gone, 99) and not followers.remove(gone)
  expect followers.distance_of(later) == 20 and followers.farthest() == 20
}
