// A railway game carries straight on where it knows that the track is straight.
import trail { NoRoom, Trail }
import ../helpers { largest, readings_at, samples_shown, shown, two_car_train }

test "carrying straight on lengthens the head's stretch" {
  var (train, a, b) = two_car_train()
  train.carry_straight_on(220, 20)
  expect train.length() == 200 and train.room_to_back_up() == 50 and shown(train.at(0)) == "220"
  expect shown(train.locate(a)) == "100-220 90/120" and shown(train.locate(b)) == "0-100 70/100"
  expect samples_shown(train) == [0, 100, 220]
}

test "creeping along a straight needs only two samples" {
  var (train, a, b) = two_car_train()
  for sample in 201..=1200 { train.carry_straight_on(sample, 1) }
  expect shown(train.locate(a)) == "100-1200 1070/1100"
  expect shown(train.locate(b)) == "100-1200 950/1100"
  expect train.length() == 200 and samples_shown(train) == [100, 1200]
}

test "carrying straight on by nothing is a stop, and doesn't end the straight" {
  var (train, a, b) = two_car_train()
  train.carry_straight_on(999, 0)
  expect shown(train.locate(a)) == "100-200 70/100" and shown(train.locate(b)) == "0-100 50/100"
  expect train.length() == 200 and samples_shown(train) == [0, 100, 200]
  train.carry_straight_on(220, 20)
  expect train.length() == 200 and train.room_to_back_up() == 50 and shown(train.at(0)) == "220"
  expect shown(train.locate(a)) == "100-220 90/120" and shown(train.locate(b)) == "0-100 70/100"
  expect samples_shown(train) == [0, 100, 220]
}

test "a push starts a new straight" {
  var (train, a, b) = two_car_train()
  train.carry_straight_on(220, 20)
  train.push(5000, 10)
  train.carry_straight_on(5030, 30)
  expect shown(train.locate(a)) == "220-5030 10/40" and shown(train.locate(b)) == "100-220 10/120"
}

test "a push of 0 doesn't start a new straight" {
  var (train, a, b) = two_car_train()
  train.push(999, 0)
  train.carry_straight_on(5000, 50)
  expect shown(train.locate(a)) == "100-5000 120/150" and shown(train.locate(b)) == "100-5000 0/150"
}

test "the leader can back up along a lengthened stretch" {
  var (train, a, b) = two_car_train()
  train.carry_straight_on(300, 100)
  train.back_up(250, 50)
  expect shown(train.locate(a)) == "100-300 120/200" and shown(train.locate(b)) == "100-300 0/200"
  expect train.back_up(249, 1) fails NoRoom { distance: 1, room: 0 }
}

test "on a new trail, carrying straight on starts a stretch and then lengthens it" {
  var path = Trail<Int>.new(7, allowance: 50)
  path.carry_straight_on(17, 10)
  expect shown(path.at(4)) == "7-17 6/10"
  path.carry_straight_on(22, 5)
  expect path.length() == 15 and shown(path.at(9)) == "7-22 6/15"
}

test "on a trail that was trimmed to nothing, carrying straight on starts a stretch" {
  var path = Trail<Int>.new(0)
  path.push(10, 10)
  car = path.add_follower(3)
  path.carry_straight_on(15, 5)
  expect shown(path.locate(car)) == "10-15 2/5"
}

test "a denominator can reach the limit, and then a new stretch begins" {
  var (train, _, _) = two_car_train()
  train.carry_straight_on(1, largest - 100)
  expect shown(train.at(1)) == "100-1 {largest - 1}/{largest}"
  train.carry_straight_on(2, 10)
  expect readings_at(train, [1, 11]) == ["1-2 9/10", "100-1 {largest - 1}/{largest}"]
}

test "a denominator can't pass the limit by even one" {
  var (train, _, _) = two_car_train()
  train.carry_straight_on(1, largest - 99)
  expect shown(train.at(1)) == "200-1 {largest - 100}/{largest - 99}"
}

test "a train carries straight on after dropping a car, which stays where it was" {
  var (train, a, _) = two_car_train()
  train.carry_straight_on(300, 100)
  (rear, dropped) = train.uncouple(100, 200, name: 2)
  expect shown(rear.locate(dropped[0].now)) == "100-300 50/200"
  train.carry_straight_on(310, 10)
  expect train.length() == 80 and shown(train.locate(a)) == "100-310 180/210"
  expect shown(rear.locate(dropped[0].now)) == "100-300 50/200"
}

test "after a jump, the straight starts at the landing" {
  var (train, _, _) = two_car_train()
  (distance, takeoff) = each((0, "100-200 99/100"), (5, "200"))
  train.jump(5000, distance)
  for sample in [5010, 5020] { train.carry_straight_on(sample, 10) }
  expect readings_at(train, [1, 20, 21]) == ["5000-5020 19/20", "5000-5020 0/20", takeoff]
}

test "after backing up, the straight starts at the turning point" {
  var (train, _, _) = two_car_train()
  train.back_up(160, 40)
  for sample in [170, 180] { train.carry_straight_on(sample, 10) }
  expect readings_at(train, [1, 20, 21]) == ["160-180 19/20", "160-180 0/20", "100-200 59/100"]
}

test "an uncoupled trail's straight starts at its head" {
  var (train, _, _) = two_car_train()
  var (rear, _) = train.uncouple(40, 160, name: 2)
  for sample in [170, 180] { rear.carry_straight_on(sample, 10) }
  expect readings_at(rear, [1, 20, 21]) == ["160-180 19/20", "160-180 0/20", "100-200 59/100"]
}

test "a straight never reaches back past a joint" {
  var (rear, _, _) = two_car_train()
  var engine = Trail<Int>.new(5000, allowance: 50, name: 2)
  engine.push(5030, 30)
  (joint, front) = each((0, "5030-5050 0/20"), (10, "5000-5050 20/50"), (30, "5000-5050 0/50"))
  _ = engine.couple(edit rear, joint)
  for sample in [5040, 5050] { engine.carry_straight_on(sample, 10) }
  expect readings_at(engine, [joint + 20, joint + 21]) == [front, "100-200 99/100"]
}

test "uncoupling and coupling again leaves a joint in a straight" {
  var (train, _, _) = two_car_train()
  var (rear, _) = train.uncouple(10, 190, name: 2)
  a = train.couple(edit rear, 10)[0].now
  train.carry_straight_on(220, 20)
  expect train.distance_of(a) == 30 and shown(train.locate(a)) == "100-220 90/120"
  expect shown(train.at(31)) == "100-200 89/100"
}
