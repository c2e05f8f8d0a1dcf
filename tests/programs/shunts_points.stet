// A game whose samples are its own points drops a car, pulls away, and comes back for it.
import trail { Fraction, Trail }

data Point { x: F64, y: F64 }

fn main() {
  var train = Trail<Point>.new(Point { x: 0.0, y: 0.5 }, allowance: 200, name: 1)
  _ = train.add_follower(150)
  train.push(Point { x: 10.0, y: 0.5 }, 1000)

  var (rear, _) = train.uncouple(100, Point { x: 9.0, y: 0.5 }, name: 2)
  train.carry_straight_on(Point { x: 10.6, y: 0.5 }, 60)
  train.back_up(Point { x: 10.0, y: 0.5 }, 60)
  car = train.couple(edit rear, 100)[0].now

  Console.print("{train.length()} long, room {train.room_to_back_up()}")  // 350 long, room 200
  if train.locate(car) is some(place) {
    Fraction { numerator, denominator } = place.fraction
    from = (place.behind.x, place.behind.y)
    to = (place.ahead.x, place.ahead.y)
    reading = "{numerator}/{denominator} from {from} to {to}"
    Console.print(reading)  // 850/1000 from (0, 0.5) to (10, 0.5)
  }
}
