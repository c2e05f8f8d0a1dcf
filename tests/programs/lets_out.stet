// A train pulls its last car in by 90, inches forward, and lets it out again. The allowance has to
// cover the 90.
import trail { Fraction, Trail }

fn let_out(allowance: Int) -> Text {
  var train = Trail<Int>.new(0, allowance, name: 1)
  _ = train.add_follower(30)
  car = train.add_follower(150)
  for sample in [100, 200] { train.push(sample, 100) }

  train.move_follower(car, 60)
  train.push(201, 1)
  train.move_follower(car, 150)

  place = train.locate(car) else return "{train.length()} long, no reading"
  Fraction { numerator, denominator } = place.fraction
  "{train.length()} long, {numerator}/{denominator} from {place.behind} to {place.ahead}"
}

fn main() {
  Console.print(let_out(allowance: 50))  // 110 long, no reading
  Console.print(let_out(allowance: 90))  // 150 long, 51/100 from 0 to 100
}
