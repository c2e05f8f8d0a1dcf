// A game whose samples are text drops a car, pulls away, and comes back for it.
import trail { Fraction, Trail }

fn main() {
  var train = Trail<Text>.new("a", allowance: 200, name: 1)
  _ = train.add_follower(150)
  train.push("b", 1000)

  var (rear, _) = train.uncouple(100, "cut", name: 2)
  train.carry_straight_on("c", 60)
  train.back_up("b", 60)
  car = train.couple(edit rear, 100)[0].now

  Console.print("{train.length()} long, room {train.room_to_back_up()}")  // 350 long, room 200
  if train.locate(car) is some(place) {
    Fraction { numerator, denominator } = place.fraction
    reading = "{numerator}/{denominator} from {place.behind} to {place.ahead}"
    Console.print(reading)  // 850/1000 from a to b
  }
}
