// A distance that's out of range is a caller's bug, so it panics, and is never wrapped or clamped.
import sim
import tasks
import trail { NoRoom, Trail }
import ../helpers { largest }

type Call = new | push | carry_straight_on | jump | back_up | add_follower | move_follower

// Makes the call on a trail that has room to back up by any distance that's in range.
fn make(call: Call, distance: Int) {
  var path = Trail<Int>.new(0, allowance: largest)
  cart = path.add_follower(0)
  path.push(1, largest)
  match call {
    :new => _ = Trail<Int>.new(0, allowance: distance)
    :push => path.push(2, distance)
    :carry_straight_on => path.carry_straight_on(2, distance)
    :jump => path.jump(2, distance)
    :back_up => path.back_up(2, distance)
    :add_follower => _ = path.add_follower(distance)
    :move_follower => path.move_follower(cart, distance)
  }
}

test "every call takes a distance at either end of the range" {
  expect make(each(Call.all), each(0, largest)) succeeds
}

test "a distance that's out of range panics, except that backing up too far is refused" {
  call = each(Call.all)
  distance = each(Int.min_value(), -1, largest + 1, Int.max_value())
  if call is :back_up and distance > 0 {
    expect make(call, distance) fails NoRoom { .. }
  } else {
    sim.allow_panics(1)
    expect tasks.isolated(() => make(call, distance)) fails tasks.StopReport { reason: :panic, .. }
  }
}

test "reading at a distance that's out of range finds nothing" {
  expect Trail<Int>.new(0).at(each(Int.min_value(), -1, largest + 1, Int.max_value())) is none
}
