// A game that drops a car, and never couples.
import trail { Fraction, Trail }

fn main() {
  var train = Trail<Int>.new(0, allowance: 50, name: 1)
  for distance in [30, 150] { _ = train.add_follower(distance) }
  for sample in [100, 200] { train.push(sample, 100) }

  (rear, dropped) = train.uncouple(100, 100, name: 2)
  Console.print("{train.length()} long, room {train.room_to_back_up()}")  // 200 long, room 170
  Console.print("{rear.length()} long, room {rear.room_to_back_up()}")    // 100 long, room 50

  distance = rear.distance_of(dropped[0].now) else panic("the car was lost")
  Console.print("at {distance}")  // at 50
  if rear.locate(dropped[0].now) is some(place) {
    Fraction { numerator, denominator } = place.fraction
    reading = "{numerator}/{denominator} from {place.behind} to {place.ahead}"
    Console.print(reading)  // 50/100 from 0 to 100
  }
}
