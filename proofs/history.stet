// Why a history that ends at its tail holds no sample that can't be read, and why a joined one
// reads as its two parts did.

part of history

pub proof fn History.wastes_nothing(self) {
  require @ends_at_tail(), @length <= Int.max_value()

  claim @shows_every_sample()
  claim @sample_count() <= 2 * @length + 1

  prove every index in 0..@marks.size {
    any back: Int { shows(@at(back), @marks[index].sample) }
  } by {
    @mark_is_shown(index)
  }

  @marks_take_room(@marks.size - 1)
}

// A mark is read at its own place, or at the tail if it's behind that. If a newer mark hides it
// there, it ends the stretch that's one unit farther back.
proof fn History.mark_is_shown(self, index: Int) {
  require @ends_at_tail(), @length <= Int.max_value(), 0 <= index < @marks.size

  claim any back: Int { shows(@at(back), @marks[index].sample) }

  spec place = Int(min(@head_odometer() - @marks[index].odometer, @length))
  if index + 1 < @marks.size and @marks[index + 1].odometer == @marks[index].odometer {
    prove shows(@at(place + 1), @marks[index].sample)
  } else {
    prove shows(@at(place), @marks[index].sample)
  }
}

// Every second mark is at least one more unit ahead of the tail.
proof fn History.marks_take_room(self, index: Int) {
  require @ends_at_tail(), 0 <= index < @marks.size

  claim index == 0 or index <= 2 * (@marks[index].odometer - @tail_odometer())

  if index > 2 { @marks_take_room(index - 2) }
}

// Putting marks before the front's changes only the index of the one that a reading finds. The
// rear's marks keep their indexes, and if its head was left out, the joint's mark stands in.
proof fn History.reads_as_its_parts(self, front: History<T>, rear: History<T>) {
  require @is_joined(front, rear), front.length <= Int.max_value()

  spec joint = Int(front.length)

  claim every back in 0..=joint { identical(@at(back), front.at(back)) }
  claim every back in joint + 1..=min(@length, Int.max_value()) {
    identical(@at(back), rear.at(back - joint))
  }
}
