// The trail asks nothing of a sample's type but that it owns its data and can be dropped. Only
// uncoupling and coupling need to copy one.
import trail { Trail }
import ../helpers { ids_shown }

port Bin {
  add(id: Int)
}

type OpenBin {}

OpenBin is Bin {
  fn add(self, _id: Int) {}
}

with Bin = OpenBin {}

// A sample that can't be copied, compared or shown, and that says when it's dropped.
unique type Token { id: Int } cleanup Bin.add(id)

fn dropped() -> List<Int> { Bin.add.calls.map(call => call.args.id).sorted() }

test "every call but uncouple and couple works with samples that can't be copied" {
  var path = Trail<Token>.new(Token { id: 0 }, allowance: 5)
  cart = path.add_follower(4)
  path.push(Token { id: 1 }, 10)
  path.jump(Token { id: 2 }, 2)
  path.back_up(Token { id: 3 }, 1)
  path.move_follower(cart, 3)
  expect path.distance_of(cart) == 3 and path.length() == 8 and path.room_to_back_up() == 5
  place = try path.locate(cart)
  expect (place.behind.id, place.ahead.id, place.fraction.numerator) == (0, 1, 8)
  path.remove_follower(cart)
  expect (try path.at(0)).behind.id == 3
}

test "carrying straight on drops each sample that it replaces" {
  var train = Trail<Token>.new(Token { id: 0 }, allowance: 50, name: 1)
  for distance in [30, 150] { _ = train.add_follower(distance) }
  for id in [100, 200] { train.push(Token { id }, 100) }
  for id in 201..=1200 { train.carry_straight_on(Token { id }, 1) }
  expect dropped() == [0] + List.filled_by(1000, n => 200 + n)
  expect ids_shown(train.length(), back => train.at(back), token => token.id) == [100, 1200]
}

type Short = Int where 0 <= it <= 4
type Step = push(Short) | carry_straight_on(Short) | jump(Short) | back_up(Short) | move(Short)

test "a sample is dropped once, as soon as no reading shows it" (steps: List<Step>) {
  var path = Trail<Token>.new(Token { id: -1 }, allowance: each(0, 5)), given: List<Int> = [-1]
  cart = path.add_follower(0)
  for id, step in steps {
    match step {
      :push(distance) => path.push(Token { id }, distance)
      :carry_straight_on(distance) => path.carry_straight_on(Token { id }, distance)
      :jump(distance) => path.jump(Token { id }, distance)
      :back_up(distance) => path.back_up(Token { id }, distance) catch _ {}
      :move(distance) => path.move_follower(cart, distance)
    }

    if step is not :move(_) { given.push(id) }
    kept = ids_shown(path.length(), back => path.at(back), token => token.id)
    expect dropped() == given.filter(sample => not kept.has(sample))
  }

  _ = take path
  expect dropped() == given
}

// Whether a follower between two samples gets both of them back.
fn carries<T: Owned + Copy + Equal>(first: T, second: T) -> Bool {
  var path = Trail<T>.new(first)
  cart = path.add_follower(1)
  path.push(second, 2)
  path.locate(cart) is some(place) and place.behind == first and place.ahead == second
}

type Pose = parked | named(Text)

test "a sample may be empty, optional, a float, a list or a variant" {
  expect carries((), ())
  expect carries<Int?>(none, 1)
  expect carries(0.5, F64.infinity())
  expect carries<List<Text>>([], ["a", "b"])
  expect carries(Pose.parked, :named("a"))
}

test "a sample that owns memory outlives the trail that it was shunted from" {
  var path = Trail<Text>.new("a", allowance: 10), engine = Trail<Text>.new("engine", name: 2)
  path.push("b", 10)
  var (rear, _) = path.uncouple(4, "cut", name: 1)
  _ = take path
  _ = engine.couple(edit rear, 0)
  _ = take rear
  place = try engine.at(1)
  expect place.behind == "a" and place.ahead == "b" and place.fraction.numerator == 5
}
