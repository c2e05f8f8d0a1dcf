# Notes

## Open questions about the spec
None.

## Rules that must always hold
1. A follower goes exactly where its leader went, whatever the leader's speed, forward and backward. Where the leader carries straight on, the trail takes the user's word that the track is straight.
2. Standing still never changes where a follower is.
3. No reading blends samples from opposite sides of a jump.
4. Trimming always keeps enough for the farthest follower plus the declared reversing allowance, and backing up beyond what's kept is refused. So a follower that's on the trail never falls off it because the leader moved.
5. History that nobody can reach is let go, along with its memory, however long the leader runs, idles or jumps.
6. A `Follower` that has left a trail, or that came from a trail with a different name, never reads, moves or removes one of that trail's followers, whatever either trail has been through.
7. A call that's refused changes nothing.
8. No amount of uncoupling and coupling breaks another rule, loses or duplicates a follower, or changes the reading of one that isn't at the rear's very head. Uncoupling and at once coupling again at the same distance gives back every reading, the length and the room to back up.
9. Carrying straight on leaves the same head, length and room to back up as going forward would. However many times in a row it's done, the trail gains at most one sample, short of the denominator's limit.
10. A program can be released with no extra step or setting, whichever calls it makes and with any type of sample that they allow. It then answers as its ordinary build does.

## Other rules that a user would notice
- Removing a follower, or moving it nearer, doesn't trim. Its history stays until the leader next goes forward, carries straight on or jumps.
- If the sample given to `back_up` is off the older path, followers step across to it at the turning point.
- Backing up past a jump takes followers back through it, wherever the leader's own sample is.
- Exactly on a sample, a reading has that sample as `behind`, the next as `ahead` and a numerator of 0, so a heading can still be worked out. At the head or a jump's takeoff there's no next.
- Where a jump of no distance has its takeoff and landing at one place, the reading is the landing.
- A follower that's handed over joins its new trail then, after those that are already there, and in the order of the list. Moving a follower doesn't change when it joined.
