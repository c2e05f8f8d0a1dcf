// Pulls a train of a million cars through the built package, and checks where each one is. That
// takes a few seconds, and runs out of time if a call looks at every sample or every follower.
import trail { Follower, Trail }

const car_count = 1_000_000
const spacing = 3
const allowance = 1000
const time_limit = 60s

// The track is straight, and each sample is its own position.
fn check_car(track: Trail<Int>, car: Follower, expected: Int) {
  place = track.locate(car) else panic("the car at {expected} is off the trail")
  found = place.fraction.between(place.behind, place.ahead)
  if found != expected { panic("the car at {expected} was found at {found}") }
}

fn check_time(started: MonotonicTime) {
  if Clock.monotonic() - started > time_limit { panic("some call is too slow for a long train") }
}

fn main() {
  started = Clock.monotonic()
  var track = Trail<Int>.new(0, allowance), cars = List<Follower>(), head = 0
  for index in 0..car_count {
    cars.push(track.add_follower(index * spacing))
    check_time(started)
  }

  // The engine goes twice the train's length, so half of the journey is trimmed.
  for step in 0..car_count * spacing {
    head += step % 5
    track.push(head, step % 5)
    check_time(started)
  }

  // It then carries straight on until a third of the train is on one stretch.
  for _ in 0..car_count {
    head += 1
    track.carry_straight_on(head, 1)
    check_time(started)
  }

  // Each call that's left is made a million times too. A jump of 1 skips no place on the track.
  for index, car in cars {
    track.back_up(head - 1, 1)
    track.jump(head, 1)
    track.move_follower(car, 0)
    track.move_follower(car, index * spacing)
    check_time(started)
  }

  for _ in 0..allowance {
    head -= 1
    track.back_up(head, 1)
  }

  if track.room_to_back_up() != 0 { panic("more than the allowance was kept") }

  // The last car is dropped and picked up a million times.
  for name in 1..=car_count {
    cut = (car_count - 1) * spacing - 1 - name % spacing
    var (parked, dropped) = track.uncouple(cut, head - cut, name)
    check_car(parked, dropped[0].now, head - (car_count - 1) * spacing)
    cars[car_count - 1] = track.couple(edit parked, cut)[0].now
    check_time(started)
  }

  // So is all of the train behind the engine, once.
  var (rear, _) = track.uncouple(0, head, name: -1)
  for index, car in track.couple(edit rear, 0) { cars[index + 1] = car.now }

  // Each car is the farthest one when it's removed.
  for index, car in reverse cars {
    check_car(track, car, head - index * spacing)
    track.remove_follower(car)
    check_time(started)
  }
}
