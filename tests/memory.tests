// The proofs count samples. These tests count bytes, which include a collection's spare room.
import runtime
import tasks
import trail { Trail }

// What a trail may hold, however little it needs.
const spare_bytes = 32 * 1024

fn memory_left() -> Int {
  runtime.read(:memory_left) else panic("there's a limit on memory")
}

// Returns how many bytes are held by the trail that `make` returns.
fn bytes_held(make: fn() -> Trail<Int>) -> Int {
  // Memory is only counted under a limit.
  tasks.isolated(limits: tasks.Limits { memory: 1 << 30 }, () => {
    before = memory_left()
    path = make()
    held = before - memory_left()
    _ = take path
    held
  })
}

test "a trail gives back the memory of history that it has trimmed" {
  held = bytes_held(() => {
    var path = Trail<Int>.new(0)
    cart = path.add_follower(10_000)
    for place in 1..=10_000 { path.push(place, 1) }
    path.move_follower(cart, 2)
    path.push(10_001, 1)
    path
  })

  expect 0 < held <= spare_bytes
}
