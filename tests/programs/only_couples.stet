// A game that backs into a siding, and never uncouples.
import trail { Fraction, Trail }

fn main() {
  var train = Trail<Int>.new(0, allowance: 50, name: 1)
  car = train.add_follower(150)
  train.push(200, 200)
  var siding = Trail<Int>.new(-950, allowance: 1000, name: 2)
  siding.push(50, 1000)

  _ = train.couple(edit siding, 150)
  Console.print("{train.length()} long, room {train.room_to_back_up()}")  // 1150 long, room 1000

  train.back_up(-300, 500)
  if train.locate(car) is some(place) {
    Fraction { numerator, denominator } = place.fraction
    reading = "{numerator}/{denominator} from {place.behind} to {place.ahead}"
    Console.print(reading)  // 500/1000 from -950 to 50
  }

  train.push(-299, 1)
  Console.print("{train.length()} long, room {train.room_to_back_up()}")  // 200 long, room 50
}
