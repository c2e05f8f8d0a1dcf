// Why a history that ends at its tail holds no sample that can't be read, and why a joined one
// reads as its two parts did.

part of history

pub proof fn History.wastes_nothing(self) {
  require @ends_at_tail(), @length <= Int.max_value()

  claim @shows_every_sample()
  claim @sample_count() <= 2 * @length + 1

  prove every index in 0..@marks.size {
    any back: Int { shows(@at(back), @marks[index].sample) }
  } by {
    @mark_is_shown(index)
  }

  @marks_take_room(@marks.size - 1)
}

// A mark is read at its own place, or at the tail if it's behind that. If a newer mark hides it
// there, it ends the stretch that's one unit farther back.
proof fn History.mark_is_shown(self, index: Int) {
  require @ends_at_tail(), @length <= Int.max_value(), 0 <= index < @marks.size

  claim any back: Int { shows(@at(back), @marks[index].sample) }

  spec place = Int(min(@head_odometer() - @marks[index].odometer, @length))
  if index + 1 < @marks.size and @marks[index + 1].odometer == @marks[index].odometer {
    prove shows(@at(place + 1), @marks[index].sample)
  } else {
    prove shows(@at(place), @marks[index].sample)
  }
}

// Every second mark is at least one more unit ahead of the tail.
proof fn History.marks_take_room(self, index: Int) {
  require @ends_at_tail(), 0 <= index < @marks.size

  claim index == 0 or index <= 2 * (@marks[index].odometer - @tail_odometer())

  if index > 2 { @marks_take_room(index - 2) }
}

// Putting marks before the front's changes only the index of the one that a reading finds.
proof fn History.reads_as_front(self, front: History<T>, back: Int) {
  require 0 <= back <= min(front.length, Int.max_value()), front.length <= @length
  require front.marks.size <= @marks.size
  require identical(@marks.items()[@marks.size - front.marks.size..], front.marks.items())

  claim identical(@at(back), front.at(back))
}

// The first `count` marks are the rear's. If its head was left out, the joint's mark stands in.
proof fn History.reads_as_rear(self, rear: History<T>, count: Int, joint: Int, back: Int) {
  require 0 <= joint < back <= min(@length, Int.max_value()), @length == joint + rear.length
  require count == rear.marks.size - if rear.newest().link is :gap { 1 } else { 0 }
  require count < @marks.size,
    @marks[count].odometer == @head_odometer() - joint,
    @marks[count].link is :gap
  require every i in 0..count {
    @marks[i].is_moved(rear.marks[i], @head_odometer() - joint - rear.head_odometer())
  }

  claim identical(@at(back), rear.at(back - joint))

  spec index = rear.last_mark_up_to(rear.head_odometer() - (back - joint))
  prove @last_mark_up_to(@head_odometer() - back) == index
}
