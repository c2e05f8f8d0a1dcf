// Why a history that ends at its tail holds no sample that can't be read.

part of history

pub proof fn History.wastes_nothing(self) {
  require @ends_at_tail(), @length <= Int.max_value()

  claim @shows_every_sample()
  claim @sample_count() <= 2 * @length + 1

  prove every index in 0..@marks.size {
    any back: Int { shows(@at(back), @marks[index].sample) }
  } by {
    @mark_is_shown(index)
  }

  @marks_take_room(@marks.size - 1)
}

// A mark is read at its own place, or at the tail if it's behind that. If a jump's landing hides it
// there, it ends the stretch that's one unit farther back.
proof fn History.mark_is_shown(self, index: Int) {
  require @ends_at_tail(), @length <= Int.max_value(), 0 <= index < @marks.size

  claim any back: Int { shows(@at(back), @marks[index].sample) }

  spec place = Int(min(@odometer() - @marks[index].odometer, @length))
  if index + 1 < @marks.size and @marks[index + 1].odometer == @marks[index].odometer {
    prove shows(@at(place + 1), @marks[index].sample)
  } else {
    prove shows(@at(place), @marks[index].sample)
  }
}

// Every second mark is at least one more unit ahead of the tail.
proof fn History.marks_take_room(self, index: Int) {
  require @ends_at_tail(), 0 <= index < @marks.size

  claim index == 0 or index <= 2 * (@marks[index].odometer - (@odometer() - @length))

  if index > 2 { @marks_take_room(index - 2) }
}
