// What more than one file of tests needs.
import ./reading { Reading }
import ./trail { Follower, Trail }

// The tests spell this for themselves, so that they'd catch a slip in the package's max_distance.
pub const largest = (1 << 62) - 1

// Returns a train whose length is 200, and its cars at 30 and 150.
pub fn two_car_train() -> (Trail<Int>, Follower, Follower) {
  var train = Trail<Int>.new(0, allowance: 50, name: 1)
  a = train.add_follower(30)
  b = train.add_follower(150)
  train.push(100, 100)
  train.push(200, 100)
  (train, a, b)
}

// Writes a reading as "a-b 3/10", or as just "a" if it has nothing to blend.
pub fn shown<T: Shown + Equal>(place: Reading<T>?) -> Text {
  Reading { behind, ahead, fraction } = place else return "none"
  if behind == ahead and fraction.denominator == 1 { return "{behind}" }
  "{behind}-{ahead} {fraction.numerator}/{fraction.denominator}"
}

pub fn readings_at(path: Trail<Int>, distances: [Int]) -> List<Text> {
  distances.map(distance => shown(path.at(distance)))
}

// Reads a path at every distance up to `length`. Returns the id of each sample that shows in some
// reading, once and in ascending order.
pub fn ids_shown<T>(length: Int, at: fn(Int) -> Reading<T>?, id_of: fn(T) -> Int) -> List<Int> {
  var ids = Set<Int>()
  for distance in 0..=length {
    place = at(distance) else panic("the path reaches its length")
    ids.extend([id_of(place.behind), id_of(place.ahead)])
  }

  ids.keys().sorted()
}

// The same, for a trail whose samples are their own ids.
pub fn samples_shown(path: Trail<Int>) -> List<Int> {
  ids_shown(path.length(), back => path.at(back), sample => sample)
}
