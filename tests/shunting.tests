// A railway game drops cars, picks them up and backs into sidings.
import trail { CantShunt, Follower, Handover, NoRoom, Trail, UnknownFollower }
import ../helpers { largest, readings_at, shown, two_car_train }

data Cars { a: Follower, b: Follower, b2: Follower, c: Follower }

// Returns a train whose length is 350. Its farthest car is the first to be added.
fn four_car_train() -> (Trail<Int>, Cars) {
  var train = Trail<Int>.new(0, allowance: 50, name: 1)
  c = train.add_follower(300)
  a = train.add_follower(100)
  b = train.add_follower(200)
  b2 = train.add_follower(200)
  train.push(800, 800)
  train.push(1000, 200)
  (train, Cars { a, b, b2, c })
}

// Returns a trail whose length is 80, with one car at its head and another at 60.
fn parked_cars() -> (Trail<Int>, Follower, Follower) {
  var parked = Trail<Int>.new(5000, allowance: 20, name: 2)
  p = parked.add_follower(0)
  q = parked.add_follower(60)
  parked.push(5100, 100)
  (parked, p, q)
}

fn new_siding() -> Trail<Int> {
  var siding = Trail<Int>.new(9000, allowance: 1000, name: 4)
  siding.push(8000, 1000)
  siding
}

fn readings(path: Trail<Int>) -> List<Text> {
  List.filled_by(path.length() + 1, distance => shown(path.at(distance)))
}

fn leavers(handovers: [Handover]) -> List<Follower> { handovers.map(car => car.was) }

fn new_distances(path: Trail<Int>, handovers: [Handover]) -> List<Int> {
  handovers.map(car => path.distance_of(car.now) else panic("a car was lost"))
}

fn expect_untouched(train: Trail<Int>) {
  (fresh, cars) = four_car_train()
  expect readings(train) == readings(fresh) and train.room_to_back_up() == 50
  for car in [cars.a, cars.b, cars.b2, cars.c] {
    expect train.distance_of(car) == fresh.distance_of(car)
  }
}

test "uncoupling hands over the cars behind the cut, where they stand" {
  var (train, cars) = four_car_train()
  (rear, handovers) = train.uncouple(100, 900, name: 3)
  expect leavers(handovers) == [cars.b, cars.b2, cars.c]
  expect new_distances(rear, handovers) == [100, 100, 200]
  expect handovers.map(car => shown(rear.locate(car.now)))
    == ["800-1000 0/200", "800-1000 0/200", "0-800 700/800"]

  expect (rear.name, rear.length(), rear.allowance, rear.room_to_back_up()) == (3, 250, 50, 50)
  expect shown(rear.at(0)) == "900" and shown(train.locate(cars.a)) == "800-1000 100/200"
  expect train.remove_follower(cars.b) fails UnknownFollower {}
  expect rear.distance_of(cars.b) is none and train.distance_of(handovers[0].now) is none
  expect train.length() == 350 and train.room_to_back_up() == 250
  train.push(1010, 10)
  expect train.length() == 150 and rear.length() == 250
}

test "an uncoupled trail goes its own way" {
  var (train, _) = four_car_train()
  var (rear, handovers) = train.uncouple(150, 850, name: 3)
  expect rear.back_up(799, 51) fails NoRoom { distance: 51, room: 50 }
  rear.push(7000, 60)
  expect rear.length() == 200
  expect shown(rear.locate(handovers[0].now)) == "850-7000 10/60"
  expect shown(rear.locate(handovers[2].now)) == "0-800 760/800"
  expect shown(train.at(140)) == "800-1000 60/200"
}

test "a cut may be along a jump, and hands over a car that the trail hasn't reached" {
  var path = Trail<Int>.new(0, name: 5)
  cars = [25, 90].map(distance => path.add_follower(distance))
  path.push(10, 10)
  path.jump(500, 20)
  path.push(510, 10)
  (rear, handovers) = path.uncouple(15, 77, name: 6)
  expect rear.length() == 25 and rear.room_to_back_up() == 0
  expect readings_at(rear, [0, 1, 16]) == ["77", "10", "0-10 9/10"]
  expect leavers(handovers) == cars and new_distances(rear, handovers) == [10, 75]
  expect handovers.map(car => shown(rear.locate(car.now))) == ["10", "none"]
}

test "a cut exactly at a jump of no distance leaves the landing with the front" {
  var (train, _, b) = two_car_train()
  train.jump(5000)
  train.push(5040, 40)
  (rear, handovers) = train.uncouple(40, 77, name: 2)
  expect shown(train.at(40)) == "5000-5040 0/40"
  expect rear.length() == 160 and rear.room_to_back_up() == 50
  expect readings_at(rear, [0, 1]) == ["77", "100-200 99/100"]
  expect leavers(handovers) == [b] and new_distances(rear, handovers) == [110]
  expect shown(rear.locate(handovers[0].now)) == "0-100 90/100"
}

test "a cut may be at either end of the trail" {
  var (train, _) = four_car_train()
  (cut, car_count) = each((0, 4), (350, 0))
  (rear, handovers) = train.uncouple(cut, -1, name: 3)
  expect shown(rear.at(0)) == "-1" and readings(rear)[1..] == readings(train)[cut + 1..]
  expect handovers.size == car_count
}

test "cars that tie are listed in the order that they joined, however they were moved" {
  var (train, cars) = four_car_train()
  for car in [cars.b, cars.a, cars.c] { train.move_follower(car, 200) }
  (_, handovers) = train.uncouple(150, 850, name: 3)
  expect leavers(handovers) == [cars.c, cars.a, cars.b, cars.b2]
}

test "a car that's handed over joins after those that are already there" {
  var parked = Trail<Int>.new(7000, name: 2)
  _ = parked.add_follower(0)
  var (train, _, b) = two_car_train()
  p = train.couple(edit parked, 150)[0].now
  expect train.length() == 150 and train.room_to_back_up() == 0

  (rear, handovers) = train.uncouple(100, 100, name: 3)
  expect leavers(handovers) == [b, p] and new_distances(rear, handovers) == [50, 50]
  expect handovers.all(car => shown(rear.locate(car.now)) == "0-100 50/100")
}

test "uncoupling is refused for the name, and then for the distance" {
  var (train, _) = four_car_train()
  expect train.uncouple(each(150, 351), 0, name: 1) fails :same_name
  expect train.uncouple(
    each(Int.min_value(), -1, 351, Int.max_value()),
    0,
    name: 3,
  ) fails :off_the_trail
  expect_untouched(train)
}

test "uncoupling and coupling again gives back the train, with new followers" {
  var (train, cars) = four_car_train()
  var (rear, dropped) = train.uncouple(150, -1, name: 3)
  picked_up = train.couple(edit rear, 150)
  expect readings(train) == readings(four_car_train().0)
  expect train.length() == 350 and train.room_to_back_up() == 50
  expect leavers(dropped) == [cars.b, cars.b2, cars.c]
  expect leavers(picked_up) == dropped.map(car => car.now)
  expect new_distances(train, picked_up) == [200, 200, 300]
  expect dropped.all(
    car => train.distance_of(car.was) is none and rear.distance_of(car.now) is none
  )
  expect rear.length() == 200 and rear.room_to_back_up() == 200
}

test "parked cars are picked up where they stand, and pulled across the joint" {
  var (train, _) = four_car_train()
  var (parked, p, q) = parked_cars()
  handovers = train.couple(edit parked, 320)
  expect leavers(handovers) == [p, q] and new_distances(train, handovers) == [320, 380]
  expect (train.name, train.length(), train.allowance, train.room_to_back_up()) == (1, 400, 50, 20)
  expect handovers.map(car => shown(train.locate(car.now))) == ["0-800 680/800", "5000-5100 40/100"]
  expect shown(train.at(321)) == "5000-5100 99/100"
  expect parked.length() == 80 and parked.room_to_back_up() == 80
  train.push(1040, 40)
  expect train.length() == 430 and shown(train.locate(handovers[1].now)) == "5000-5100 80/100"
  train.push(1060, 20)
  expect shown(train.locate(handovers[1].now)) == "0-800 680/800"
}

test "coupling a rear that has no path cuts the track short" {
  var (train, _, _) = two_car_train(), parked = Trail<Int>.new(7000, name: 2)
  _ = parked.add_follower(10)
  car = train.couple(edit parked, 160)[0].now
  expect train.length() == 160 and train.room_to_back_up() == 0
  expect train.distance_of(car) == 170 and train.locate(car) is none
  train.push(210, 10)
  expect shown(train.locate(car)) == "0-100 40/100"
}

test "a joint may be partway along a jump" {
  var (train, _, b) = two_car_train(), siding = Trail<Int>.new(9000, allowance: 100, name: 2)
  train.jump(5000, 200)
  siding.push(9100, 100)
  _ = train.couple(edit siding, 160)
  expect train.length() == 260 and train.room_to_back_up() == 110
  expect readings_at(train, [160, 161]) == ["200", "9000-9100 99/100"]
  train.back_up(200, 20)
  expect shown(train.locate(b)) == "9000-9100 90/100"
}

test "one train after another backs into a siding that it never drove along" {
  var siding = new_siding()
  for _ in 0..2 {
    var (train, cars) = four_car_train()
    expect train.couple(edit siding, 300).is_empty()
    expect shown(train.locate(cars.c)) == "0-800 700/800"
    expect train.length() == 1300 and train.room_to_back_up() == 1000
    train.back_up(8200, 500)
    expect shown(train.locate(cars.a)) == "9000-8000 700/1000"
    expect shown(train.locate(cars.c)) == "9000-8000 500/1000"
    expect train.back_up(0, 501) fails NoRoom { distance: 501, room: 500 }
    expect siding.length() == 1000
  }
}

test "a siding is trimmed when the leader next goes forward, carries straight on or jumps" {
  var (train, _) = four_car_train()
  var siding = new_siding()
  _ = train.couple(edit siding, 300)
  train.push(1000, 0)
  train.back_up(999, 1)
  expect train.room_to_back_up() == 999
  match each(0..3) {
    0 => train.push(1000, 1)
    1 => train.carry_straight_on(1000, 1)
    else => train.jump(1000)
  }

  expect train.room_to_back_up() == 50
  _ = train.couple(edit siding, 300)
  expect train.room_to_back_up() == 1000
}

test "coupling is refused for the name, then the distance, then a car in the way" {
  var (train, _) = four_car_train(), namesake = Trail<Int>.new(0, name: 1)
  var (parked, p, q) = parked_cars()
  farthest = each(60, largest)  // The second would also make the train too long.
  parked.move_follower(q, farthest)
  expect train.couple(edit namesake, each(299, 300, 351)) fails :same_name
  for joint in [Int.min_value(), -1, 351, Int.max_value()] {
    expect train.couple(edit parked, joint) fails :off_the_trail
  }

  expect train.couple(edit parked, 299) fails :follower_in_the_way
  expect_untouched(train)
  expect readings(parked) == readings(parked_cars().0) and readings(namesake) == ["0"]
  expect parked.distance_of(p) == 0 and parked.distance_of(q) == farthest
}

test "coupling may take a car to the largest distance, but no farther" {
  var (train, _) = four_car_train()
  var (parked, _, q) = parked_cars()
  parked.move_follower(q, largest - 300)
  expect train.couple(edit parked, 301) fails :too_long
  expect_untouched(train)
  handovers = train.couple(edit parked, 300)
  expect new_distances(train, handovers) == [300, largest]
    and train.locate(handovers[1].now) is none
}

// Returns a trail with no followers, whose length is 2^63 - 2.
fn longest_line() -> Trail<Int> {
  var line = Trail<Int>.new(0, allowance: largest, name: 7)
  car = line.add_follower(largest)
  for sample in [1, 2] { line.push(sample, largest) }
  line.remove_follower(car)
  line
}

test "coupling may make a trail as long as the largest Int, but no longer" {
  var line = longest_line(), siding = new_siding()
  expect line.couple(edit siding, Int.max_value() - 999) fails :too_long
  expect line.couple(edit siding, Int.max_value() - 1000).is_empty()
  expect line.length() == Int.max_value() and shown(line.at(Int.max_value())) == "9000-8000 0/1000"

  (rear, _) = line.uncouple(Int.max_value() - 1, -1, name: 3)
  expect readings(rear) == ["-1", "9000-8000 0/1000"]
  if each(true, false) {
    line.push(3, largest)
    expect line.length() == line.allowance
  } else {
    line.back_up(3, Int.max_value())
    expect readings(line) == ["3"]
  }
}

test "a joint beyond the largest distance is too far even for a car at the rear's head" {
  var line = longest_line(), siding = new_siding()
  _ = siding.add_follower(0)
  expect line.couple(edit siding, largest + 1) fails :too_long
  expect line.couple(edit siding, largest).size == 1
}

test "a refusal to shunt says what was wrong" {
  expect CantShunt.all.map(refusal => "{refusal}") == [
    "the two trails have the same name",
    "the trail doesn't reach that distance",
    "the front trail has a follower behind the joint",
    "the coupled train would be too long",
  ]
}
