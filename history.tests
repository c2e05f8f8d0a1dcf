import ./helpers { ids_shown, shown }

// Returns a path with a at 0, b at 10 and the head, c, at 14.
fn abc() -> History<Text> {
  var history = History<Text>.new("a")
  history.advance("b", 10)
  history.advance("c", 4)
  history
}

test "a new path is just its first sample" {
  history = History<Text>.new("a")
  expect shown(history.at(0)) == "a"
  expect history.at(1) is none
}

test "a reading has the samples around it, and the exact fraction between them" {
  history = abc()
  expect shown(history.at(0)) == "c"
  expect shown(history.at(1)) == "b-c 3/4"
  expect shown(history.at(4)) == "b-c 0/4"
  expect shown(history.at(5)) == "a-b 9/10"
  expect shown(history.at(14)) == "a-b 0/10"
}

test "there's no reading ahead of the head or behind the start" {
  expect abc().at(each(Int.min_value(), -1, 15, Int.max_value())) is none
}

test "standing still changes no reading, even if the samples jitter" {
  var history = abc()
  for _ in 0..100 { history.advance("jitter", 0) }
  distance = each(0..=15)
  expect shown(history.at(distance)) == shown(abc().at(distance))
  expect history.marks.size == 3
}

test "lengthening a stretch replaces the head's sample" {
  var history = abc()
  for sample in ["d", "e"] { history.lengthen(sample, 3) }
  expect [1, 7, 11].map(back => shown(history.at(back))) == ["b-e 9/10", "b-e 3/10", "a-b 9/10"]
  expect history.marks.map(mark => mark.sample) == ["a", "b", "e"]
}

test "a jump of no distance is crossed at once, and never blended" {
  var history = abc()
  history.jump("x", 0)
  expect shown(history.at(0)) == "x"
  history.advance("y", 2)
  expect shown(history.at(2)) == "x-y 0/2"
  expect shown(history.at(3)) == "b-c 3/4"
}

test "along a jump that has a distance, readings wait at the takeoff" {
  var history = abc()
  history.jump("x", 3)
  expect shown(history.at(0)) == "x"
  expect shown(history.at(each(1, 2, 3))) == "c"
  expect shown(history.at(4)) == "b-c 3/4"
}

test "jumping on the spot keeps only the last jump's sample" {
  var history = abc()
  for n in 0..100 { history.jump("x{n}", 0) }
  expect shown(history.at(0)) == "x99"
  expect shown(history.at(1)) == "b-c 3/4"
  expect history.marks.size == 4
}

test "a jump from the first sample replaces it" {
  var history = History<Text>.new("a")
  history.jump("x", 0)
  expect shown(history.at(0)) == "x" and history.length == 0 and history.marks.size == 1
}

test "backing up into a stretch leaves the rest of it as it was" {
  var history = abc()
  history.retract("turn", 7)
  expect history.length == 7
  expect shown(history.at(0)) == "turn"
  expect shown(history.at(1)) == "a-b 6/10"
}

test "after backing up, the path goes on from the turning point" {
  var history = abc()
  history.retract("turn", 7)
  history.advance("d", 5)
  expect shown(history.at(1)) == "turn-d 4/5"
  expect shown(history.at(5)) == "turn-d 0/5"
  expect shown(history.at(6)) == "a-b 6/10"
}

test "backing up exactly to a sample, or to the start, makes the given sample the head" {
  var history = abc()
  history.retract("at b", 4)
  expect shown(history.at(0)) == "at b" and shown(history.at(1)) == "a-b 9/10"
  history.retract("at a", 10)
  expect shown(history.at(0)) == "at a" and history.at(1) is none and history.marks.size == 1
}

test "backing up over a jump doesn't blend the far side with the near side" {
  var history = abc()
  history.jump("x", 0)
  history.advance("y", 2)
  history.retract("still near x", 3)
  expect shown(history.at(0)) == "still near x"
  expect shown(history.at(1)) == "b-c 2/4"
}

test "backing up by nothing is standing still" {
  var history = abc()
  history.retract("jitter", 0)
  expect shown(history.at(0)) == "c"
}

test "backing up and going forward over and over keeps no more samples" {
  var history = abc()
  for _ in 0..100 {
    history.retract("back", 3)
    history.advance("forth", 3)
  }

  expect history.marks.size == 5
}

test "trimming keeps the readings within reach, and no others" {
  var history = abc()
  reach = each(0..=15)
  history.trim(reach)
  distance = each(0..=15)
  expect shown(history.at(distance))
    == if distance <= reach { shown(abc().at(distance)) } else { "none" }
}

test "trimming drops a sample as soon as no reading needs it" {
  var history = abc()
  history.trim(5)
  expect history.marks.size == 3
  history.trim(4)
  expect history.marks.size == 2
  history.trim(0)
  expect history.marks.size == 1
}

// Returns a path with x at 0 and the head, y, at 6.
fn xy() -> History<Text> {
  var history = History<Text>.new("x")
  history.advance("y", 6)
  history
}

test "a path reads as it did up to a joint, and as the rear does behind it" {
  var history = abc()
  joint = each(0..=14)
  history.replace_behind(joint, xy())
  for back in 0..=joint { expect shown(history.at(back)) == shown(abc().at(back)) }
  for back in 1..=7 {
    expect shown(history.at(joint + back)) == shown(xy().at(back))
  }
}

test "a stretch keeps its fractions, however often it's cut at either end" {
  var history = abc()
  history.replace_behind(12, xy())
  history.replace_behind(9, xy())
  history.retract("turn", 7)
  expect [1, 2, 3].map(back => shown(history.at(back))) == ["a-b 6/10", "a-b 5/10", "x-y 5/6"]
}

test "a joint keeps no sample that it hides" {
  var history = abc(), rear = xy()
  rear.jump("hidden", 2)
  history.replace_behind(4, rear)
  expect history.marks.map(mark => mark.sample) == ["x", "y", "b", "c"]
  history.replace_behind(0, History<Text>.new("hidden"))
  expect history.marks.map(mark => mark.sample) == ["c"]
}

type Short = Int where 0 <= it <= 3
type Move = advance(Short) | lengthen(Short) | jump(Short) | retract(Short) | trim(Short)

test "every sample that's kept shows in some reading" (moves: List<Move>) {
  var history = History<Int>.new(-1)
  for sample, move in moves {
    match move {
      :advance(distance) => history.advance(sample, distance)
      :lengthen(distance) => history.lengthen(sample, distance)
      :jump(distance) => history.jump(sample, distance)
      :retract(distance) => if distance <= history.length { history.retract(sample, distance) }
      :trim(reach) => history.trim(reach)
    }

    readable = ids_shown(Int(history.length), back => history.at(back), id => id)
    expect history.marks.size == readable.size
  }
}

test "backing up to the tail leaves only the head" {
  var history = abc()
  history.trim(each(4, 6))
  history.retract("turn", Int(history.length))
  expect history.marks.size == 1
}
