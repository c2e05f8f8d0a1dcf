// Runs generated journeys through the public interface, and compares the trail with a model that
// shares none of its code.
import random
import trail { Follower, NoRoom, Reading, Trail, UnknownFollower }

type Short = Int where 0 <= it <= 9
type Pick = Int where 0 <= it <= 3

type Step =
  | push(Short)
  | jump(Short)
  | back_up(Short)
  | add(Short)
  | move(Pick, Short)
  | remove(Pick)

// The names of the trail that's compared, and of another whose followers are handed to it. The
// model has neither, since they should make no difference.
data Names { own: Int, other: Int } where own != other

// The two samples, and the numerator and denominator.
type Place = (Int, Int, Int, Int)

// The model writes down the place at every unit of distance, with the head last. A removed
// follower's distance is none.
type Model { places: List<Place>, distances: List<Int?>, allowance: Int }

fn Model.farthest(self) -> Int { @distances.filter_map(distance => distance).max() else 0 }

fn Model.room(self) -> Int { max(@places.size - 1 - @farthest(), 0) }

fn Model.at(self, distance: Int) -> Place? { @places.get(@places.size - 1 - distance) }

fn Model.go_forward(edit self, sample: Int, distance: Int, is_jump: Bool) {
  (head, _, _, _) = @places.pop() else panic("there's always a head")
  for covered in 0..distance {
    @places.push(if is_jump { (head, head, 0, 1) } else { (head, sample, covered, distance) })
  }

  @places.push((sample, sample, 0, 1))
  while @places.size - 1 > @farthest() + @allowance { _ = @places.remove(0) }
}

fn Model.go_back(edit self, sample: Int, distance: Int) {
  @places.truncate(@places.size - 1 - distance)
  @places.push((sample, sample, 0, 1))
}

fn place_of(found: Reading<Int>?) -> Place? {
  Reading { behind, ahead, fraction } = try found
  (behind, ahead, fraction.numerator, fraction.denominator)
}

fn expect_unknown(edit real: Trail<Int>, stranger: Follower) {
  expect real.locate(stranger) is none and real.distance_of(stranger) is none
  expect real.move_follower(stranger, 0) fails UnknownFollower {}
  expect real.remove_follower(stranger) fails UnknownFollower {}
}

// A trail and its model. The followers are in the same order as the model's distances.
type Train { real: Trail<Int>, followers: List<Follower>, model: Model }

fn Train.new(start: Int, allowance: Int, name: Int) -> Train {
  model = Model { places: [(start, start, 0, 1)], distances: [], allowance }
  Train { real: Trail<Int>.new(start, allowance, name), followers: [], model }
}

fn Train.take_step(edit self, step: Step, sample: Int) {
  match step {
    :push(distance) => {
      @real.push(sample, distance)
      if distance > 0 { @model.go_forward(sample, distance, is_jump: false) }
    }
    :jump(distance) => {
      @real.jump(sample, distance)
      @model.go_forward(sample, distance, is_jump: true)
    }
    :back_up(distance) => if distance > @model.room() {
      expect @real.back_up(sample, distance) fails NoRoom { .. }
    } else {
      @real.back_up(sample, distance)
      if distance > 0 { @model.go_back(sample, distance) }
    }
    :add(distance) => {
      @followers.push(@real.add_follower(distance))
      @model.distances.push(distance)
    }
    :move(pick, distance) => if @followers.get(pick) is some(follower) {
      if @model.distances[pick] is none {
        expect @real.move_follower(follower, distance) fails UnknownFollower {}
      } else {
        @real.move_follower(follower, distance)
        @model.distances[pick] = distance
      }
    }
    :remove(pick) => if @followers.get(pick) is some(follower) {
      if @model.distances[pick] is none {
        expect @real.remove_follower(follower) fails UnknownFollower {}
      } else {
        @real.remove_follower(follower)
        @model.distances[pick] = none
      }
    }
  }
}

fn Train.expect_agreement(self) {
  expect @real.length() == @model.places.size - 1 and @real.room_to_back_up() == @model.room()
  for distance in -1..=@model.places.size {
    expect place_of(@real.at(distance)) == @model.at(distance)
  }

  for index, follower in @followers {
    expected = if @model.distances[index] is some(distance) { @model.at(distance) } else { none }
    expect place_of(@real.locate(follower)) == expected
    expect @real.distance_of(follower) == @model.distances[index]
  }
}

fn compare(allowance: Int, steps: [Step], names: Names = Names { own: 0, other: 1 }) {
  var train = Train.new(-1, allowance, names.own)
  var other = Trail<Int>.new(-1, allowance, names.other), strangers = List<Follower>()

  // Each step's number is its sample, so no two samples are alike.
  for sample, step in steps {
    train.take_step(step, sample)
    if step is :add(distance) { strangers.push(other.add_follower(distance)) }
    for stranger in strangers { expect_unknown(edit train.real, stranger) }
    train.expect_agreement()
  }
}

test "a trail agrees with a list of every place" (
  allowance: Short,
  steps: List<Step>,
  names: Names,
) {
  compare(allowance, steps, names)
}

const moves: List<Step> = [
  :push(0),
  :push(1),
  :push(3),
  :jump(0),
  :jump(2),
  :back_up(1),
  :back_up(2),
  :back_up(3),
]

test "and does so for every sequence of four small moves" {
  steps: List<Step> = [:add(1), :push(2), each(moves), each(moves), each(moves), each(moves)]
  compare(4, steps)
}

// Generated lists are too short to keep hundreds of samples, or to go round the deque's memory.
test "and on a long journey with a long train" {
  var rng = random.new(7), steps = List<Step>()
  for _ in 0..2000 {
    distance = rng.below(4)
    steps.push(match rng.below(10) {
      0 => :jump(distance)
      1 | 2 => :back_up(distance)
      else => :push(distance)
    })
  }

  compare(300, steps)
}
