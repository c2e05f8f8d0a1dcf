// A railway game drops cars, picks them up and backs into sidings.
import trail { CantShunt, Follower, Handover, NoRoom, Trail, UnknownFollower }
import ../helpers { shown }

data Cars { a: Follower, b: Follower, b2: Follower, c: Follower }

// Returns a train whose length is 350. Its farthest car is the first to be added.
fn new_train() -> (Trail<Int>, Cars) {
  var train = Trail<Int>.new(0, allowance: 50, name: 1)
  c = train.add_follower(300)
  a = train.add_follower(100)
  b = train.add_follower(200)
  b2 = train.add_follower(200)
  train.push(800, 800)
  train.push(1000, 200)
  (train, Cars { a, b, b2, c })
}

fn readings(path: Trail<Int>) -> List<Text> {
  List.filled_by(path.length() + 1, distance => shown(path.at(distance)))
}

fn leavers(handovers: [Handover]) -> List<Follower> { handovers.map(car => car.was) }

fn new_distances(path: Trail<Int>, handovers: [Handover]) -> List<Int> {
  handovers.map(car => path.distance_of(car.now) else panic("a car was lost"))
}

fn expect_untouched(train: Trail<Int>) {
  (fresh, cars) = new_train()
  expect readings(train) == readings(fresh) and train.room_to_back_up() == 50
  for car in [cars.a, cars.b, cars.b2, cars.c] {
    expect train.distance_of(car) == fresh.distance_of(car)
  }
}

test "uncoupling hands over the cars behind the cut, where they stand" {
  var (train, cars) = new_train()
  (rear, handovers) = train.uncouple(100, 900, name: 3)
  expect leavers(handovers) == [cars.b, cars.b2, cars.c]
  expect new_distances(rear, handovers) == [100, 100, 200]
  expect handovers.map(car => shown(rear.locate(car.now)))
    == ["800-1000 0/200", "800-1000 0/200", "0-800 700/800"]

  expect (rear.name, rear.length(), rear.allowance, rear.room_to_back_up()) == (3, 250, 50, 50)
  expect shown(rear.at(0)) == "900" and shown(train.locate(cars.a)) == "800-1000 100/200"
  expect train.remove_follower(cars.b) fails UnknownFollower {}
  expect rear.distance_of(cars.b) is none and train.distance_of(handovers[0].now) is none
  expect train.length() == 350 and train.room_to_back_up() == 250
  train.push(1010, 10)
  expect train.length() == 150 and rear.length() == 250
}

test "an uncoupled trail goes its own way" {
  var (train, _) = new_train()
  var (rear, handovers) = train.uncouple(150, 850, name: 3)
  expect rear.back_up(799, 51) fails NoRoom { distance: 51, room: 50 }
  rear.push(7000, 60)
  expect rear.length() == 200
  expect shown(rear.locate(handovers[0].now)) == "850-7000 10/60"
  expect shown(rear.locate(handovers[2].now)) == "0-800 760/800"
  expect shown(train.at(140)) == "800-1000 60/200"
}

test "a cut may be along a jump, and hands over a car that the trail hasn't reached" {
  var path = Trail<Int>.new(0, name: 5)
  cars = [25, 90].map(distance => path.add_follower(distance))
  path.push(10, 10)
  path.jump(500, 20)
  path.push(510, 10)
  (rear, handovers) = path.uncouple(15, 77, name: 6)
  expect rear.length() == 25 and rear.room_to_back_up() == 0
  expect [0, 1, 16].map(distance => shown(rear.at(distance))) == ["77", "10", "0-10 9/10"]
  expect leavers(handovers) == cars and new_distances(rear, handovers) == [10, 75]
  expect handovers.map(car => shown(rear.locate(car.now))) == ["10", "none"]
}

test "a cut may be at either end of the trail" {
  var (train, _) = new_train()
  (cut, car_count) = each((0, 4), (350, 0))
  (rear, handovers) = train.uncouple(cut, -1, name: 3)
  expect shown(rear.at(0)) == "-1" and readings(rear)[1..] == readings(train)[cut + 1..]
  expect handovers.size == car_count
}

test "cars that tie are listed in the order that they joined, however they were moved" {
  var (train, cars) = new_train()
  for car in [cars.b, cars.a, cars.c] { train.move_follower(car, 200) }
  (_, handovers) = train.uncouple(150, 850, name: 3)
  expect leavers(handovers) == [cars.c, cars.a, cars.b, cars.b2]
}

test "uncoupling is refused for the name, and then for the distance" {
  var (train, _) = new_train()
  expect train.uncouple(each(150, 351), 0, name: 1) fails :same_name
  expect train.uncouple(
    each(Int.min_value(), -1, 351, Int.max_value()),
    0,
    name: 3,
  ) fails :off_the_trail
  expect_untouched(train)
}

test "a refusal says what was wrong" {
  expect CantShunt.all.map(refusal => "{refusal}")
    == ["the two trails have the same name", "the trail doesn't reach that distance"]
}
