// Runs generated journeys through the public interface, and compares the trail with a model that
// shares none of its code.
import random
import trail { Follower, Handover, NoRoom, Reading, Trail, UnknownFollower }

type Short = Int where 0 <= it <= 9
type Pick = Int where 0 <= it <= 3

type Step =
  | push(Short)
  | carry_straight_on(Short)
  | jump(Short)
  | back_up(Short)
  | add(Short)
  | move(Pick, Short)
  | remove(Pick)

// The names of the trail that's compared, and of another whose followers are handed to it. The
// model has neither, since they should make no difference.
data Names { own: Int, other: Int } where own != other

// The two samples, and the numerator and denominator.
type Place = (Int, Int, Int, Int)

// The model writes down the place at every unit of distance, with the head last. A removed
// follower's distance is none. `straight` is how far back the stretch that ends at the head begins.
type Model { places: List<Place>, distances: List<Int?>, allowance: Int, straight: Int = 0 }

fn Model.farthest(self) -> Int { @distances.filter_map(distance => distance).max() else 0 }

fn Model.room(self) -> Int { max(@places.size - 1 - @farthest(), 0) }

fn Model.at(self, distance: Int) -> Place? { @places.get(@places.size - 1 - distance) }

fn Model.go_forward(edit self, sample: Int, distance: Int, is_jump: Bool) {
  (head, _, _, _) = @places.pop() else panic("there's always a head")
  for covered in 0..distance {
    @places.push(if is_jump { (head, head, 0, 1) } else { (head, sample, covered, distance) })
  }

  @straight = if is_jump { 0 } else { distance }
  @arrive(sample)
}

fn Model.carry_straight_on(edit self, sample: Int, distance: Int) {
  kept = min(@straight, @places.size - 1)
  if kept == 0 { return @go_forward(sample, distance, is_jump: false) }

  _ = @places.pop()
  (start, _, _, span) = @places[@places.size - 1]
  for edit place in @places[@places.size - kept..] {
    place = (start, sample, place.2, span + distance)
  }

  for covered in span..span + distance { @places.push((start, sample, covered, span + distance)) }
  @straight = kept + distance
  @arrive(sample)
}

fn Model.arrive(edit self, sample: Int) {
  @places.push((sample, sample, 0, 1))
  while @places.size - 1 > @farthest() + @allowance { _ = @places.remove(0) }
}

fn Model.go_back(edit self, sample: Int, distance: Int) {
  @places.truncate(@places.size - 1 - distance)
  @places.push((sample, sample, 0, 1))
  @straight = 0
}

fn place_of(found: Reading<Int>?) -> Place? {
  Reading { behind, ahead, fraction } = try found
  (behind, ahead, fraction.numerator, fraction.denominator)
}

fn expect_unknown(edit real: Trail<Int>, stranger: Follower) {
  expect real.locate(stranger) is none and real.distance_of(stranger) is none
  expect real.move_follower(stranger, 0) fails UnknownFollower {}
  expect real.remove_follower(stranger) fails UnknownFollower {}
}

// A trail and its model. The followers are in the same order as the model's distances.
type Train { real: Trail<Int>, followers: List<Follower>, model: Model }

fn Train.new(start: Int, allowance: Int, name: Int) -> Train {
  model = Model { places: [(start, start, 0, 1)], distances: [], allowance }
  Train { real: Trail<Int>.new(start, allowance, name), followers: [], model }
}

fn Train.take_step(edit self, step: Step, sample: Int) {
  match step {
    :push(distance) => {
      @real.push(sample, distance)
      if distance > 0 { @model.go_forward(sample, distance, is_jump: false) }
    }
    :carry_straight_on(distance) => {
      @real.carry_straight_on(sample, distance)
      if distance > 0 { @model.carry_straight_on(sample, distance) }
    }
    :jump(distance) => {
      @real.jump(sample, distance)
      @model.go_forward(sample, distance, is_jump: true)
    }
    :back_up(distance) => if distance > @model.room() {
      expect @real.back_up(sample, distance) fails NoRoom { .. }
    } else {
      @real.back_up(sample, distance)
      if distance > 0 { @model.go_back(sample, distance) }
    }
    :add(distance) => {
      @followers.push(@real.add_follower(distance))
      @model.distances.push(distance)
    }
    :move(pick, distance) => if @followers.get(pick) is some(follower) {
      if @model.distances[pick] is none {
        expect @real.move_follower(follower, distance) fails UnknownFollower {}
      } else {
        @real.move_follower(follower, distance)
        @model.distances[pick] = distance
      }
    }
    :remove(pick) => if @followers.get(pick) is some(follower) {
      if @model.distances[pick] is none {
        expect @real.remove_follower(follower) fails UnknownFollower {}
      } else {
        @real.remove_follower(follower)
        @model.distances[pick] = none
      }
    }
  }
}

fn Train.expect_agreement(self) {
  expect @real.length() == @model.places.size - 1 and @real.room_to_back_up() == @model.room()
  for distance in -1..=@model.places.size {
    expect place_of(@real.at(distance)) == @model.at(distance)
  }

  for index, follower in @followers {
    expected = if @model.distances[index] is some(distance) { @model.at(distance) } else { none }
    expect place_of(@real.locate(follower)) == expected
    expect @real.distance_of(follower) == @model.distances[index]
  }
}

fn compare(allowance: Int, steps: [Step], names: Names = Names { own: 0, other: 1 }) {
  var train = Train.new(-1, allowance, names.own)
  var other = Trail<Int>.new(-1, allowance, names.other), strangers = List<Follower>()

  // Each step's number is its sample, so no two samples are alike.
  for sample, step in steps {
    train.take_step(step, sample)
    if step is :add(distance) { strangers.push(other.add_follower(distance)) }
    for stranger in strangers { expect_unknown(edit train.real, stranger) }
    train.expect_agreement()
  }
}

test "a trail agrees with a list of every place" (
  allowance: Short,
  steps: List<Step>,
  names: Names,
) {
  compare(allowance, steps, names)
}

const moves: List<Step> = [
  :push(0),
  :push(1),
  :push(3),
  :carry_straight_on(2),
  :jump(0),
  :jump(2),
  :back_up(1),
  :back_up(2),
  :back_up(3),
]

test "a trail agrees with its model after every sequence of four small moves" {
  steps: List<Step> = [:add(1), :push(2), each(moves), each(moves), each(moves), each(moves)]
  compare(4, steps)
}

// Generated lists are too short to keep hundreds of samples, or to go round the deque's memory.
test "a trail agrees with its model on a long journey with a long train" {
  var rng = random.new(7), steps = List<Step>()
  for _ in 0..2000 {
    distance = rng.below(4)
    steps.push(match rng.below(12) {
      0 => :jump(distance)
      1 | 2 => :back_up(distance)
      3 | 4 => :carry_straight_on(distance)
      else => :push(distance)
    })
  }

  compare(300, steps)
}

// Hands over the model's followers that are farther than `limit`, and checks the real list of them.
fn Train.hand_over(edit self, edit other: Train, limit: Int, shift: Int, listed: [Handover]) {
  var leavers = List<(Int, Int)>()
  for index, entry in @model.distances {
    if entry is some(distance) and distance > limit { leavers.push((distance, index)) }
  }

  leavers.sort()
  expect listed.map(car => car.was) == leavers.map(((_, index)) => @followers[index])
  other.followers.append(listed.map(car => car.now))
  for (distance, index) in leavers {
    @model.distances[index] = none
    other.model.distances.push(distance + shift)
  }
}

fn Train.uncouple(edit self, cut: Int, sample: Int, name: Int) -> Train? {
  if @model.at(cut) is none {
    expect @real.uncouple(cut, sample, name) fails :off_the_trail
    return none
  }

  (real, listed) = @real.uncouple(cut, sample, name)
  var rear = Train { real, followers: [], model: Model { ..@model, distances: [] } }
  rear.model.go_back(sample, cut)
  @hand_over(edit rear, cut, -cut, listed)
  rear
}

fn Train.couple(edit self, edit rear: Train, joint: Int) {
  if @model.at(joint) is none {
    expect @real.couple(edit rear.real, joint) fails :off_the_trail
  } else if @model.farthest() > joint {
    expect @real.couple(edit rear.real, joint) fails :follower_in_the_way
  } else {
    listed = @real.couple(edit rear.real, joint)
    behind = rear.model.places[..rear.model.places.size - 1]
    @model.places = behind + @model.places.last_items(joint + 1)
    @model.straight = min(@model.straight, joint)
    rear.hand_over(edit self, -1, joint, listed)
  }
}

// What one train of a yard does. A joint is given as the gap behind its last car, or most would be
// refused.
type Gap = Int where -1 <= it <= 4
type Shunt = alone(Step) | uncouple(Short) | couple(Pick, Gap)

const yard_size = 4

fn compare_yard(shunts: [(Pick, Shunt)]) {
  var yard = List.filled_by(yard_size, n => Train.new(-10 - n, allowance: 4 * n, name: -1 - n))
  for n in 0..yard_size {
    for step in [Step.add(n), :add(6), :push(9)] { yard[n].take_step(step, -1 - n) }
  }

  // Each shunt's number is its sample, and the name of any trail that it makes.
  for number, (pick, shunt) in shunts {
    match shunt {
      :alone(step) => yard[pick].take_step(step, number)
      :uncouple(cut) => if yard[pick].uncouple(cut, number, name: number) is some(rear) {
        yard[(pick + 1) % yard_size] = rear
      }
      :couple(other, gap) => if other != pick {
        joint = yard[pick].model.farthest() + gap
        yard.edit_two(pick, other, (edit front, edit rear) => front.couple(edit rear, joint))
      }
    }

    for train in yard {
      train.expect_agreement()
      for other in yard {
        if other.real.name == train.real.name { continue }
        expect other.followers.all(stranger => train.real.distance_of(stranger) is none)
      }
    }
  }
}

test "a yard of trails agrees with its models after any shunting" (shunts: List<(Pick, Shunt)>) {
  compare_yard(shunts)
}

test "a yard agrees with its models wherever a path of two small moves is cut, joined and crossed" {
  distance = each(0..=4)
  shunts: List<Shunt> = [
    :alone(each(moves)),
    :alone(each(moves)),
    :alone(:remove(0)),  // This leaves no car ahead of the cut, so the gap is the joint.
    :uncouple(distance),
    :couple(each(1, 3), distance),
    :alone(each(moves)),
  ]

  compare_yard(shunts.map(shunt => (2, shunt)))
}

test "a yard agrees with its models through a long day's shunting" {
  var rng = random.new(7), shunts = List<(Pick, Shunt)>()
  for _ in 0..5000 {
    shunt: Shunt = match rng.below(10) {
      0 => :uncouple(rng.below(10))
      1 | 2 | 3 => :couple(rng.below(yard_size), rng.below(6) - 1)
      4 => :alone(:add(rng.below(10)))
      else => :alone(moves[rng.below(moves.size)])
    }

    shunts.push((rng.below(yard_size), shunt))
  }

  compare_yard(shunts)
}
