// The path that a leader took, read by distance behind its head. It knows nothing of followers.

import ./reading { Distance, Fraction, Reading }

// A sample, and where it is on the path. The odometer only counts up from the first sample, so it's
// an i128, which no run is long enough to fill.
type Mark<T: Owned> { sample: T, odometer: i128, span: Distance }

// The marks go from the oldest to the head. The path can be read up to `length` behind the head.
pub type History<T: Owned> { marks: Deque<Mark<T>>, pub readonly length: Int }

pub fn History.new(take start: T) -> History<T> {
  History { marks: Deque.of([Mark { sample: start, odometer: 0, span: 0 }]), length: 0 }
}

// Moves the head forward to a sample. A sample that's no distance away is dropped, since storing it
// would change the readings near the head.
pub fn History.advance(edit self, take sample: T, distance: Distance) {
  if distance == 0 { return }
  @marks.push_back(Mark { sample, odometer: @odometer() + distance, span: distance })
  @length += distance
}

// Returns the place that's this far behind the head, or none if the path doesn't go there.
pub fn History.at(self, distance: Int) -> Reading<T>? {
  if not 0 <= distance <= @length { return none }
  target = @odometer() - distance
  index = @last_mark_up_to(target)
  behind = @marks[index]
  if @marks.get(index + 1) is some(ahead) {
    fraction = Fraction { numerator: Int(target - behind.odometer), denominator: ahead.span }
    return Reading { behind: behind.sample, ahead: ahead.sample, fraction }
  }

  Reading {
    behind: behind.sample,
    ahead: behind.sample,
    fraction: Fraction { numerator: 0, denominator: 1 },
  }
}

fn History.odometer(self) -> i128 { @marks[@marks.size - 1].odometer }

// Returns the index of the newest mark that isn't ahead of the target.
fn History.last_mark_up_to(self, target: i128) -> Int {
  var low = 0, high = @marks.size
  while high - low > 1 {
    middle = low + (high - low) / 2
    if @marks[middle].odometer <= target { low = middle } else { high = middle }
  }

  low
}
