// The path that a leader took, read by distance behind its head. It knows nothing of followers.

import ./reading { Distance, Fraction, Reading }

// How the leader reached a mark from the one before it. Only a stretch may be blended, and it holds
// the distance between its two samples.
type Link = stretch(Distance) | jump

// A sample, and where it is on the path. The odometer counts from the first sample and is never
// reset, so it's an i128, which no run is long enough to fill.
//
// If the leader backed up into a stretch, the odometer of the mark that ends it is the turning
// point. The link keeps its full distance, so what's left of the stretch reads as it always did.
type Mark<T: Owned> { sample: T, odometer: i128, link: Link }

// The marks go from the oldest to the head. The path can be read up to `length` behind the head,
// which may be too much for an Int until the path is trimmed.
pub type History<T: Owned> { marks: Deque<Mark<T>>, pub readonly length: i128 }

pub fn History.new(take start: T) -> History<T> {
  History { marks: Deque.of([Mark { sample: start, odometer: 0, link: :jump }]), length: 0 }
}

// Moves the head forward to a sample. A sample that's no distance away is dropped, since storing it
// would change the readings near the head.
pub fn History.advance(edit self, take sample: T, distance: Distance) {
  if distance == 0 { return }
  @marks.push_back(Mark { sample, odometer: @odometer() + distance, link: :stretch(distance) })
  @length += distance
}

// Moves the head to a sample that mustn't be blended with the ones before it.
pub fn History.jump(edit self, take sample: T, distance: Distance) {
  odometer = @odometer() + distance

  // A landing that the leader never moved on from can't be read again. If it stayed, jumping on the
  // spot would fill memory.
  if distance == 0 and @marks[@marks.size - 1].link is :jump { _ = @marks.pop_back() }
  @marks.push_back(Mark { sample, odometer, link: :jump })
  @length += distance
  @drop_marks_behind_tail()
}

// Moves the head back along the path, and forgets the part that it passed over.
pub fn History.retract(edit self, take sample: T, distance: Distance) {
  require distance <= @length

  if distance == 0 { return }
  target = @odometer() - distance
  while @marks.size > 1 and @marks[@marks.size - 2].odometer >= target { _ = @marks.pop_back() }
  @marks[@marks.size - 1].odometer = target
  @length -= distance

  // The sample may be anywhere, even beyond a jump that was just retracted, so it isn't blended
  // with the older path.
  @jump(sample, 0)
}

// Forgets whatever is more than `reach` behind the head.
pub fn History.trim(edit self, reach: Int) {
  require reach >= 0

  @length = min(@length, reach)
  @drop_marks_behind_tail()
}

// The newest mark that isn't ahead of the tail stays, since the tail's reading needs it.
fn History.drop_marks_behind_tail(edit self) {
  tail = @odometer() - @length
  while @marks.size > 1 and @marks[1].odometer <= tail { _ = @marks.pop_front() }
}

// Returns the place that's this far behind the head, or none if the path doesn't go there.
pub fn History.at(self, distance: Int) -> Reading<T>? {
  if not 0 <= distance <= @length { return none }
  target = @odometer() - distance
  index = @last_mark_up_to(target)
  behind = @marks[index]
  if @marks.get(index + 1) is some(ahead) and ahead.link is :stretch(span) {
    fraction = Fraction { numerator: Int(target - behind.odometer), denominator: span }
    return Reading { behind: behind.sample, ahead: ahead.sample, fraction }
  }

  Reading {
    behind: behind.sample,
    ahead: behind.sample,
    fraction: Fraction { numerator: 0, denominator: 1 },
  }
}

fn History.odometer(self) -> i128 { @marks[@marks.size - 1].odometer }

// Returns the index of the newest mark that isn't ahead of the target.
fn History.last_mark_up_to(self, target: i128) -> Int {
  var low = 0, high = @marks.size
  while high - low > 1 {
    middle = low + (high - low) / 2
    if @marks[middle].odometer <= target { low = middle } else { high = middle }
  }

  low
}
