// The proofs count samples. These tests count bytes, which include a collection's spare room.
import runtime
import sim
import tasks
import trail { Follower, Trail }
import ../helpers { samples_shown }

// What a trail may hold however little it needs, and how much more for each sample or follower.
const spare_bytes = 32 * 1024
const bytes_per_item = 512

fn memory_left() -> Int {
  runtime.read(:memory_left) else panic("there's a limit on memory")
}

// Returns how many bytes are held by the trail that `make` returns.
fn bytes_held(make: fn() -> Trail<Int>) -> Int {
  // Memory is only counted under a limit.
  tasks.isolated(limits: tasks.Limits { memory: 1 << 30 }, () => {
    before = memory_left()
    path = make()
    held = before - memory_left()
    _ = take path
    held
  })
}

test "a trail gives back the memory of history that it has trimmed" {
  held = bytes_held(() => {
    var path = Trail<Int>.new(0)
    cart = path.add_follower(10_000)
    for place in 1..=10_000 { path.push(place, 1) }
    path.move_follower(cart, 2)
    path.push(10_001, 1)
    path
  })

  expect 0 < held <= spare_bytes
}

test "a long train that creeps along a straight allocates nothing after its first move" {
  var path = Trail<Int>.new(0)
  _ = path.add_follower(150_000)
  path.carry_straight_on(1, 1)
  allocated = sim.bytes_allocated(() => {
    for place in 2..=200_000 { path.carry_straight_on(place, 1) }
  })

  expect allocated == 0 and path.length() == 150_000
}

// Each step makes up to this many calls, and a few steps can outgrow spare_bytes.
type Calls = Int where 0 <= it <= 1500

type Step =
  | push(Calls)
  | carry_straight_on(Calls)
  | jump(Calls)
  | back_up(Calls)
  | add(Calls)
  | remove(Calls)
  | push_far
  | carry_on_far
  | jump_far
  | take_rear(Calls)
  | couple_siding(Calls)

type Steps = List<Step> where it.size <= 6

const allowance = 2000

// Returns the trail, and how many followers it has. No two of its samples are alike.
fn journey(steps: [Step]) -> (Trail<Int>, Int) {
  var path = Trail<Int>.new(-1, allowance), carts = List<Follower>()
  for index, step in steps {
    first = index * allowance
    match step {
      :push(calls) => for n in 0..calls { path.push(first + n, 1) }
      :carry_straight_on(calls) => for n in 0..calls { path.carry_straight_on(first + n, 1) }
      :jump(calls) => for n in 0..calls { path.jump(first + n, 1) }
      :back_up(calls) => for n in 0..min(calls, path.length()) { path.back_up(first + n, 1) }
      :add(calls) => for _ in 0..calls { carts.push(path.add_follower(0)) }
      :remove(calls) => for _ in 0..calls { path.remove_follower(carts.pop() else break) }
      :push_far => path.push(first, allowance)
      :carry_on_far => path.carry_straight_on(first, allowance)
      :jump_far => path.jump(first, allowance)
      :take_rear(cut) => {
        path = path.uncouple(min(cut, path.length()), first, name: index + 1).0
        carts.clear()
      }
      :couple_siding(calls) => {
        var siding = Trail<Int>.new(first, allowance, name: -1)
        for n in 1..=calls { siding.push(first + n, 1) }
        _ = path.couple(edit siding, 0)
      }
    }
  }

  (path, carts.size)
}

fn check_memory_after(steps: [Step]) {
  (path, follower_count) = journey(steps)
  held = bytes_held(() => journey(steps).0)
  expect held <= spare_bytes + bytes_per_item * (samples_shown(path).size + follower_count)
}

test "a trail's memory depends on what it needs now, and not on its past" (steps: Steps) {
  check_memory_after(steps)
}

test "memory comes back however the history is lost" {
  growth = each(Step.push(1500), :jump(1500), :couple_siding(1500))
  loss = each(
    Step.push_far,
    :carry_on_far,
    :jump_far,
    :back_up(1490),
    :take_rear(1490),
    :couple_siding(10),
  )
  check_memory_after([growth, loss])
  check_memory_after([growth, :take_rear(0), loss])
}

test "memory comes back when followers are removed" {
  check_memory_after([:add(1500), :remove(1499)])
}

// Goes `distance` a unit at a time, and then as far again at `top_speed`.
fn lap(edit path: Trail<Int>, distance: Int, top_speed: Int) {
  for _ in 0..distance { path.push(0, 1) }
  for _ in 0..distance / top_speed { path.push(0, top_speed) }
}

test "a trail that's short, or whose speed is fairly steady, stops allocating" {
  (length, top_speed) = each((50, 50), (900, 1), (900, 3))
  var path = Trail<Int>.new(0)
  cart = path.add_follower(5000)
  lap(edit path, 5000, 1)
  path.move_follower(cart, length)
  lap(edit path, length, top_speed)
  expect sim.bytes_allocated(() => lap(edit path, length, top_speed)) == 0
}
