// A train goes through a portal, and backs into it or out of it.
import ../helpers { readings_at, shown, two_car_train }

test "backing up can stop partway along a jump" {
  var (train, a, _) = two_car_train()
  train.jump(5000, 20)
  train.push(5010, 10)
  train.back_up(77, 15)
  expect train.length() == 185 and train.room_to_back_up() == 35
  expect readings_at(train, [0, 1, 15, 16]) == ["77", "200", "200", "100-200 99/100"]
  expect shown(train.locate(a)) == "100-200 85/100"
}

test "backing up over a jump forgets it, so a push blends its sides unless it's reported again" {
  var (train, _, _) = two_car_train()
  train.jump(5000)
  train.push(5010, 10)
  train.back_up(190, 20)

  var unreported = copy train
  unreported.push(5010, 20)
  expect shown(unreported.at(10)) == "190-5010 10/20"

  train.push(200, 10)
  train.jump(5000)
  train.push(5010, 10)
  expect readings_at(train, [10, 11]) == ["5000-5010 0/10", "190-200 9/10"]
}
