// A game has a trail for each train, and hands a car to the wrong one.
import trail { Follower, NoRoom, Trail, UnknownFollower }
import ../helpers { shown }

// Returns a trail and its only follower. Each sample is its own place on a straight line.
fn train(name: Int, allowance: Int, behind: Int, gone: Int) -> (Trail<Int>, Follower) {
  var path = Trail<Int>.new(0, allowance, name)
  car = path.add_follower(behind)
  path.push(gone, gone)
  (path, car)
}

fn first_train() -> (Trail<Int>, Follower) { train(name: 1, allowance: 0, behind: 100, gone: 1000) }

fn second_train() -> (Trail<Int>, Follower) { train(name: 2, allowance: 10, behind: 70, gone: 100) }

test "another trail's follower has no reading and no distance" {
  (first, a) = first_train()
  (second, b) = second_train()
  expect second.locate(a) is none and second.distance_of(a) is none and first.locate(b) is none
  expect a != b
  expect shown(first.locate(a)) == "0-1000 900/1000" and shown(second.locate(b)) == "0-100 30/100"
}

test "removing another trail's follower is refused, and loses no track" {
  (first, a) = first_train()
  var (second, b) = second_train()
  expect second.remove_follower(a) fails UnknownFollower {}
  second.push(120, 20)
  expect second.length() == 80 and shown(second.locate(b)) == "0-100 50/100"
  expect first.distance_of(a) == 100
}

test "moving another trail's follower is refused, and makes no room to back up" {
  (_, a) = first_train()
  var (second, b) = second_train()
  expect second.move_follower(a, 5) fails UnknownFollower {}
  expect second.distance_of(b) == 70
  expect second.back_up(89, 11) fails NoRoom { distance: 11, room: 10 }
}

test "a copy has the same name, and knows the same followers" {
  (_, a) = first_train()
  (second, b) = second_train()
  var saved = copy second
  expect saved.name == 2 and saved.locate(a) is none and shown(saved.locate(b)) == "0-100 30/100"
  expect saved.remove_follower(b) succeeds
  expect second.distance_of(b) == 70
}

test "an unnamed trail and a named one don't know each other's followers" {
  var (first, a) = first_train(), third = Trail<Int>.new(0)
  c = third.add_follower(0)
  expect third.name == 0 and third.distance_of(a) is none and third.distance_of(c) == 0
  expect first.remove_follower(c) fails UnknownFollower {}
}

test "names are told apart over the whole range of an Int" {
  var paths = List<Trail<Int>>(), cars = List<(Int, Int, Follower)>()
  for name in [Int.min_value(), -1, 0, 1, 1 << 32, Int.max_value()] {
    var path = Trail<Int>.new(0, name: name)
    for distance in [0, 5] { cars.push((name, distance, path.add_follower(distance))) }
    paths.push(path)
  }

  for (name, distance, car) in cars {
    for path in paths {
      expect path.distance_of(car) == if path.name == name { distance } else { none }
    }

    expect cars.count(((_, _, other)) => other == car) == 1
  }

  // So a game can keep the cars of all its trains in one Set or Map.
  expect Set.of(cars.map(((_, _, car)) => car)).size == 12
}
