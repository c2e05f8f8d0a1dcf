// The path that a leader took, read by distance behind its head. It knows nothing of followers.
//
// A path is a row of marks, each with a sample, and a link joins each mark to the one before it.
// A link is either a stretch or a gap. A place on a stretch reads as the samples at both its ends.
// A place in a gap reads as just the older one, so nothing is ever blended across a gap.
//
// A jump leaves a gap as long as its distance. There's also a gap of no distance behind the first
// sample, a turning point, an uncoupled head and a joint. Where that puts two marks at one place,
// the place reads from the newer one, and the older one only shows if it ends a stretch.

part proofs/history

import ./peak { Peak }
import ./reading { Distance, Fraction, Reading, is_between, is_on, max_distance, shows }

// A stretch holds the fraction that's read at its older end. That's 0, unless a joint has cut off
// its start.
type Link = stretch(Fraction) | gap

// A sample, and where it is on the path. The odometer counts from the first sample and is never
// reset, so it's an i128, which no run is long enough to fill. It's negative on a path that was
// joined on behind the first sample.
//
// If the leader backed up into a stretch, the odometer of the mark that ends it is the turning
// point. The link keeps its full distance, so what's left of the stretch reads as it always did.
type Mark<T: Owned> { sample: T, odometer: i128, link: Link }

// The marks go from the oldest to the head. The path can be read back to its tail, which is
// `length` behind the head. That may be too much for an Int until the path is trimmed.
pub type History<T: Owned> { marks: Deque<Mark<T>>, peak: Peak, pub readonly length: i128 }
  claim @marks.size > 0 and @length >= 0
  claim @marks[0].odometer <= @marks[@marks.size - 1].odometer - @length
  claim is_in_order(@marks.items())
  claim is_spread_out(@marks.items())

pub fn History.new(take start: T) -> History<T> {
  claim result.length == 0 and identical(result.head(), old start)

  marks = Deque.of([Mark { sample: start, odometer: 0, link: :gap }])
  History { marks, peak: Peak.new(), length: 0 }
}

// Moves the head forward to a sample. A sample that's no distance away is dropped, since storing it
// would change the readings near the head.
pub fn History.advance(edit self, take sample: T, distance: Distance) {
  claim @length == old @length + distance
  claim if distance == 0 { identical(self, old self) } else { identical(@head(), old sample) }
  claim every back in 1..=distance {
    is_between(@at(back), (old self).head(), old sample, distance - back, distance)
  }

  claim @is_shifted(old self, distance)

  if distance == 0 { return }
  start = Fraction { numerator: 0, denominator: distance }
  @marks.push_back(Mark { sample, odometer: @odometer_after(distance), link: :stretch(start) })
  @length += distance
}

// Moves the head forward to a sample that takes its place, which lengthens the stretch that it
// ends. If it ends none, or the denominator would be too large, this just advances. A head that
// ends a gap has to stay, or the sample would be blended with the far side of that gap.
pub fn History.lengthen(edit self, take sample: T, distance: Distance) {
  require @length <= Int.max_value()

  claim @length == old @length + distance
  claim if distance == 0 {
    identical(self, old self)
  } else {
    identical(@head(), old sample) and @is_lengthened(old self, distance)
  }

  if distance == 0 { return }
  if @length > 0
      and @newest().link is :stretch(start)
      and distance <= max_distance - start.denominator {
    longer = Fraction { ..start, denominator: start.denominator + distance }
    odometer = @odometer_after(distance)
    @marks[@marks.size - 1] = Mark { sample, odometer, link: :stretch(longer) }
    @length += distance
  } else {
    @advance(sample, distance)
  }
}

// Moves the head to a sample that mustn't be blended with the ones before it.
pub fn History.jump(edit self, take sample: T, distance: Distance) {
  claim @length == old @length + distance and identical(@head(), old sample)
  claim every back in 1..=distance { is_on(@at(back), (old self).head()) }
  claim @is_shifted(old self, distance)
  claim @ends_at_tail()

  if distance == 0 { return @replace_head(sample) }
  @marks.push_back(Mark { sample, odometer: @odometer_after(distance), link: :gap })
  @length += distance
  @drop_marks_behind_tail()
}

// Makes a sample the head, with a gap of no distance behind it. No other reading changes.
fn History.replace_head(edit self, take sample: T) {
  claim @length == old @length and identical(@head(), old sample)
  claim @is_shifted(old self, 0)
  claim @ends_at_tail()

  odometer = @head_odometer()

  // No reading would show an old head that ends a gap. If it stayed, jumping on the spot would fill
  // memory.
  if @newest().link is :gap { _ = @marks.pop_back() }
  @marks.push_back(Mark { sample, odometer, link: :gap })
  @drop_marks_behind_tail()
}

// Moves the head back along the path, and forgets the part that it passed over.
pub fn History.retract(edit self, take sample: T, distance: Int) {
  require 0 <= distance <= @length

  claim @length == old @length - distance
  claim if distance == 0 { identical(self, old self) } else { identical(@head(), old sample) }
  claim @is_shifted(old self, -distance)
  claim distance == 0 or @ends_at_tail()

  if distance == 0 { return }
  target = @head_odometer() - distance
  while @marks.size > 1 and @marks[@marks.size - 2].odometer >= target {
    invariant 0 < @marks.size <= old @marks.size and @marks[@marks.size - 1].odometer >= target
    invariant identical(@marks.items(), (old @marks.items())[..@marks.size])

    _ = @marks.pop_back()
  }

  @marks[@marks.size - 1].odometer = target
  @length -= distance

  // The sample may be anywhere, even beyond a jump that was just retracted, so it isn't blended
  // with the older path.
  @replace_head(sample)
}

// Forgets whatever is more than `reach` behind the head.
pub fn History.trim(edit self, reach: Int) {
  require reach >= 0

  claim @length == min(old @length, reach) and identical(@head(), (old self).head())
  claim @is_shifted(old self, 0)
  claim @ends_at_tail()
  claim @has_newest_marks_of(old self)

  @length = min(@length, reach)
  @drop_marks_behind_tail()
}

// Returns a copy of the path that's behind `cut`, with `sample` as its head.
pub fn History.copy_behind<T: Owned + Copy>(self, cut: Int, take sample: T) -> History<T> {
  require 0 <= cut <= @length

  claim result.length == @length - cut and identical(result.head(), old sample)
  claim result.is_shifted(self, -cut)
  claim result.ends_at_tail()

  target = @head_odometer() - cut
  var marks = Deque<Mark<T>>()
  while @marks[marks.size].odometer < target {
    invariant marks.size < @marks.size and identical(marks.items(), @marks.items()[..marks.size])
    invariant marks.size == 0 or @marks[marks.size - 1].odometer < target
    decreases @marks.size - marks.size

    marks.push_back(@marks[marks.size])
  }

  marks.push_back(Mark { ..@marks[marks.size], odometer: target })

  var behind = History { marks, peak: Peak.new(), length: @length - cut }
  prove behind.is_shifted(self, -cut)
  behind.replace_head(sample)
  behind
}

// Replaces the path that's behind `joint` with a copy of `rear`. The joint is a gap of no
// distance, from the rear's head to this path.
pub fn History.replace_behind<T: Owned + Copy>(edit self, joint: Int, rear: History<T>) {
  require 0 <= joint <= @length, rear.length <= Int.max_value()

  claim @length == joint + rear.length
  claim every back in 0..=joint { identical(@at(back), (old self).at(back)) }
  claim @is_shifted(rear, joint)
  claim @ends_at_tail()

  @trim(joint)
  if rear.length == 0 { return }
  @open_gap_at_tail()

  spec front = self
  @prepend(rear)
  proof @reads_as_its_parts(front, rear)
  @drop_marks_behind_tail()
}

// Moves the oldest mark up to the tail and puts a gap behind it, without changing any reading.
fn History.open_gap_at_tail(edit self) {
  require @ends_at_tail()

  claim @length == old @length and identical(@head(), (old self).head())
  claim @is_shifted(old self, 0)
  claim @marks[0].odometer == @head_odometer() - @length and @marks[0].link is :gap

  tail = @tail_odometer()
  if @marks.size > 1 and @marks[1].link is :stretch(start) {
    numerator = start.numerator + Int(tail - @marks[0].odometer)
    @marks[1].link = :stretch(Fraction { ..start, numerator })
  }

  @marks[0].odometer = tail
  @marks[0].link = :gap
}

// Adds a copy of `rear` behind the tail, rebased so that its head is where the tail was.
fn History.prepend<T: Owned + Copy>(edit self, rear: History<T>) {
  require @marks[0].odometer == @tail_odometer(), @marks[0].link is :gap
  require @length <= Int.max_value(), 0 < rear.length <= Int.max_value()

  claim @is_joined(old self, rear)

  count = rear.count_shown_behind_joint()
  tail = @marks[0].odometer
  for index in reverse 0..count {
    invariant @marks.size == old @marks.size + count - index
    invariant identical(@marks.items()[count - index..], old @marks.items())
    invariant every i in 0..count - index {
      @marks[i].is_moved(rear.marks[index + i], tail - rear.head_odometer())
    }

    mark = rear.marks[index]
    @marks.push_front(Mark {
      ..mark,
      odometer: rebased(mark.odometer, from: rear.head_odometer(), to: tail),
    })
  }

  @length += rear.length
}

// Returns how many marks would still show if this path were joined on behind another. The joint's
// own mark hides a head that ends a gap.
fn History.count_shown_behind_joint(self) -> Int {
  if @newest().link is :gap { @marks.size - 1 } else { @marks.size }
}

// The newest mark that isn't ahead of the tail stays, since the tail's reading needs it.
fn History.drop_marks_behind_tail(edit self) {
  claim @length == old @length and identical(@head(), (old self).head())
  claim @is_shifted(old self, 0)
  claim @ends_at_tail()
  claim @has_newest_marks_of(old self)

  tail = @tail_odometer()
  while @marks.size > 1 and @marks[1].odometer <= tail { _ = @marks.pop_front() }
  if @peak.should_shrink_to(@marks.size) { @marks.shrink_to_fit() }
}

// Returns the place that's this far behind the head, or none if the path doesn't go there.
pub fn History.at(self, distance: Int) -> Reading<T>? {
  claim (result is not none) == (0 <= distance <= @length)
  claim if distance == 0 { is_on(result, @head()) }

  if not 0 <= distance <= @length { return none }
  target = @head_odometer() - distance
  index = @last_mark_up_to(target)
  behind = @marks[index]
  if @marks.get(index + 1) is some(ahead) and ahead.link is :stretch(start) {
    fraction = Fraction { ..start, numerator: start.numerator + Int(target - behind.odometer) }
    return Reading { behind: behind.sample, ahead: ahead.sample, fraction }
  }

  Reading {
    behind: behind.sample,
    ahead: behind.sample,
    fraction: Fraction { numerator: 0, denominator: 1 },
  }
}

// Whether every mark but the oldest is ahead of the tail. Only claims and requirements use this,
// but it can't be a spec function, since open_gap_at_tail's plain `require` has to be able to run.
// A `proved require` there would stop a user's program from releasing.
pub fn History.ends_at_tail(self) -> Bool {
  @marks.size == 1 or @marks[1].odometer > @head_odometer() - @length
}

fn History.newest(self) -> read Mark<T> { @marks[@marks.size - 1] }

fn History.head_odometer(self) -> i128 { @newest().odometer }

fn History.tail_odometer(self) -> i128 { @head_odometer() - @length }

// This is a function of its own so that proved.stet can allow its overflow, and no other panic.
// `must only panic explicitly` lets its guard stay, since it takes an i128 plus an Int for a count.
fn History.odometer_after(self, distance: Distance) -> i128 { @head_odometer() + distance }

// Converts an odometer from a path on which some place is at `from`, to one on which it's at `to`.
// Sums of two i128s aren't counts, so a release would reject their guards, and nothing bounds an
// odometer to prove them by. That's why they're checked by hand, with an explicit panic.
fn rebased(odometer: i128, from: i128, to: i128) -> i128 {
  if odometer.checked_sub(from) is some(offset) and to.checked_add(offset) is some(sum) {
    return sum
  }

  panic("no run is long enough to fill the odometer")
}

// Returns the index of the newest mark that isn't ahead of the target.
fn History.last_mark_up_to(self, target: i128) -> Int {
  require @marks[0].odometer <= target

  claim 0 <= result < @marks.size and @marks[result].odometer <= target
  claim result == @marks.size - 1 or target < @marks[result + 1].odometer

  var low = 0, high = @marks.size
  while high - low > 1 {
    middle = low + (high - low) / 2
    if @marks[middle].odometer <= target { low = middle } else { high = middle }
  }

  low
}

// The claims above are written in terms of these definitions, which are never compiled. They spell
// out the newest mark and the tail, since a slip in a shared helper would change both them and the
// code that they check.

pub spec fn History.head(self) -> T { @marks[@marks.size - 1].sample }

// Whether the path that both histories have reads the same, once the head's move is allowed for.
// Neither head counts, since a jump or a turn replaces it.
pub spec fn History.is_shifted(self, before: History<T>, moved: Int) -> Bool {
  every back: Int {
    if max(moved, 0) < back <= @length and max(back, back - moved) <= Int.max_value() {
      identical(@at(back), before.at(back - moved))
    }
  }
}

// The denominator of the stretch that ends at the head, or 0 if none does.
pub spec fn History.head_span(self) -> Int {
  claim result == 0 or (@at(1) is some(last) and last.fraction.denominator == result)

  if @length > 0 and @marks[@marks.size - 1].link is :stretch(start) {
    start.denominator
  } else {
    0
  }
}

// How much of the path is on that stretch, whose start may be cut off by the tail or a joint.
pub spec fn History.straight_part(self) -> Int {
  if @head_span() == 0 { return 0 }
  Int(min(@head_odometer() - @marks[@marks.size - 2].odometer, @length))
}

// Whether one stretch covers both the old straight part and the `moved` since, with the numerators
// that it had, and the path behind it reads as it did. Past the limit, it covers just the `moved`.
pub spec fn History.is_lengthened(self, before: History<T>, moved: Int) -> Bool {
  part = if before.head_span() + moved <= (1 << 62) - 1 { before.straight_part() } else { 0 }
  every back in 1..=min(@length, Int.max_value()) {
    if back > moved + part {
      identical(@at(back), before.at(back - moved))
    } else if part == 0 {
      is_between(@at(back), before.head(), @head(), moved - back, moved)
    } else {
      before.at(1) is some(last)
        and is_between(
          @at(back),
          last.behind,
          @head(),
          last.fraction.numerator + 1 + moved - back,
          last.fraction.denominator + moved,
        )
    }
  }
}

spec fn History.has_newest_marks_of(self, before: History<T>) -> Bool {
  @marks.size <= before.marks.size
    and identical(@marks.items(), before.marks.items()[before.marks.size - @marks.size..])
}

pub spec fn History.sample_count(self) -> Int { @marks.size }

// Whether each sample that's in memory is one of the two in some reading.
pub spec fn History.shows_every_sample(self) -> Bool {
  every index in 0..@marks.size {
    any back: Int { shows(@at(back), @marks[index].sample) }
  }
}

// Whether the marks are the rear's, less a hidden head and moved up to the front's tail, then a
// gap, and then the front's.
spec fn History.is_joined(self, front: History<T>, rear: History<T>) -> Bool {
  count = rear.marks.size - if rear.marks[rear.marks.size - 1].link is :gap { 1 } else { 0 }
  tail = front.head_odometer() - front.length
  @length == front.length + rear.length
    and @marks.size == count + front.marks.size
    and identical(@marks.items()[count..], front.marks.items())
    and @marks[count].odometer == tail
    and @marks[count].link is :gap
    and every i in 0..count {
      @marks[i].is_moved(rear.marks[i], tail - rear.head_odometer())
    }
}

spec fn Mark.is_moved(self, before: Mark<T>, shift: Int) -> Bool {
  identical(@sample, before.sample)
    and @link == before.link
    and @odometer == before.odometer + shift
}

// Whether the odometers never go down, and no stretch covers more than its distance.
spec fn is_in_order<T: Owned>(marks: [Mark<T>]) -> Bool {
  (every j in 0..marks.size {
    every i in 0..j { marks[i].odometer <= marks[j].odometer }
  })
    and every i in 1..marks.size {
      if marks[i].link is :stretch(start) {
        start.numerator + marks[i].odometer - marks[i - 1].odometer <= start.denominator
      }
    }
}

// Whether the only marks that share a place are the end of a stretch and of one gap after it.
spec fn is_spread_out<T: Owned>(marks: [Mark<T>]) -> Bool {
  every i in 1..marks.size {
    if marks[i - 1].odometer == marks[i].odometer {
      marks[i - 1].link is :stretch(_) and marks[i].link is :gap
    }
  }
}
