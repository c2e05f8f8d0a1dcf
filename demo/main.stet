// A program that uses the package. An engine (E) pulls three cars round a corner, waits, goes
// through a portal, and backs up.
import trail { Follower, Trail }

data Point { x: Int, y: Int }

// Returns where a car is, or none if the engine hasn't gone far enough to pull it in.
fn position(track: Trail<Point>, car: Follower) -> Point? {
  place = try track.locate(car)
  Point {
    x: place.fraction.between(place.behind.x, place.ahead.x),
    y: place.fraction.between(place.behind.y, place.ahead.y),
  }
}

fn draw(title: Str, track: Trail<Point>, train: [Follower]) {
  var rows = List.filled(4, List.filled(24, u8('.')))
  for index, car in train {
    if position(track, car) is some(point) { rows[point.y][point.x] = "E123"[index] }
  }

  Console.print(title)
  for row in rows { Console.print("  {row.utf8_lossy()}") }
}

fn main() {
  var track = Trail<Point>.new(Point { x: 0, y: 0 }, allowance: 4)
  train = [0, 2, 4, 6].map(distance => track.add_follower(distance))

  track.push(Point { x: 3, y: 0 }, 3)
  draw("Pulling out, with two cars still in the shed", track, train)

  track.push(Point { x: 10, y: 0 }, 7)
  track.push(Point { x: 10, y: 3 }, 3)
  draw("Round a corner", track, train)

  track.push(Point { x: 10, y: 3 }, 0)
  draw("Standing still", track, train)

  track.jump(Point { x: 18, y: 1 })
  track.push(Point { x: 21, y: 1 }, 3)
  draw("Halfway through a portal", track, train)

  track.back_up(Point { x: 10, y: 2 }, 4)
  draw("Back out of the portal", track, train)

  track.back_up(Point { x: 10, y: 1 }, 1) catch refusal { Console.print("Refused: {refusal}") }
}
