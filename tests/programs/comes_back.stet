// A train drops a car 70 behind its last one, inches away, and comes back for it. The allowance has
// to cover the 70 and the 1.
import trail { Fraction, Trail }

fn come_back(allowance: Int) -> Text {
  var train = Trail<Int>.new(0, allowance, name: 1)
  for distance in [30, 150] { _ = train.add_follower(distance) }
  for sample in [100, 200] { train.push(sample, 100) }

  var (rear, _) = train.uncouple(100, 100, name: 2)
  train.push(201, 1)
  train.back_up(200, 1)
  picked_up = train.couple(edit rear, 100) catch refusal {
    return "{train.length()} long, {refusal.name}"
  }

  place = train.locate(picked_up[0].now) else panic("the car is off the trail")
  Fraction { numerator, denominator } = place.fraction
  "{train.length()} long, {numerator}/{denominator} from {place.behind} to {place.ahead}"
}

fn main() {
  Console.print(come_back(allowance: 50))  // 79 long, off_the_trail
  Console.print(come_back(allowance: 70))  // 99 long, off_the_trail
  Console.print(come_back(allowance: 71))  // 200 long, 50/100 from 0 to 100
}
