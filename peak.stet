// Decides when a collection should give its spare memory back, which a Deque or a Map doesn't do by
// itself.

// A collection that stays this small has too little spare memory to be worth reallocating.
const small_size = 64

// The largest size that a collection has had since it was last shrunk.
pub type Peak { size: Size }

pub fn Peak.new() -> Peak { Peak { size: 0 } }

// Notes the collection's size, and returns true if the caller should now shrink it. Waiting until
// three quarters of the items are gone spreads the cost over their removals.
pub fn Peak.should_shrink_to(edit self, size: Size) -> Bool {
  is_mostly_spare = @size > small_size and size < @size / 4
  if is_mostly_spare or size > @size { @size = size }
  is_mostly_spare
}
