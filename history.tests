import ./helpers { shown }

// Returns a path with a at 0, b at 10 and the head, c, at 14.
fn abc() -> History<Text> {
  var history = History<Text>.new("a")
  history.advance("b", 10)
  history.advance("c", 4)
  history
}

test "a new path is just its first sample" {
  history = History<Text>.new("a")
  expect shown(history.at(0)) == "a"
  expect history.at(1) is none
}

test "a reading has the samples around it, and the exact fraction between them" {
  history = abc()
  expect shown(history.at(0)) == "c"
  expect shown(history.at(1)) == "b-c 3/4"
  expect shown(history.at(4)) == "b-c 0/4"
  expect shown(history.at(5)) == "a-b 9/10"
  expect shown(history.at(14)) == "a-b 0/10"
}

test "there's no reading ahead of the head or behind the start" {
  expect abc().at(each(Int.min_value(), -1, 15, Int.max_value())) is none
}

test "standing still changes no reading, even if the samples jitter" {
  var history = abc()
  for _ in 0..100 { history.advance("jitter", 0) }
  distance = each(0..=15)
  expect shown(history.at(distance)) == shown(abc().at(distance))
  expect history.marks.size == 3
}
