# Notes

## Open questions about the spec
None.

## Rules that must always hold
1. A follower goes exactly where its leader went, whatever the leader's speed, forward and backward. Where the leader carries straight on, the trail takes the user's word that the track is straight.
2. Standing still never changes where a follower is.
3. No reading blends samples from opposite sides of a jump.
4. Trimming always keeps enough for the farthest follower plus the declared reversing allowance.
5. Backing up beyond what's kept is refused.
6. A follower that's on the trail never falls off it because the leader moved.
7. History that nobody can reach is let go, along with its memory, however long the leader runs, idles or jumps.
8. A removed `Follower` never comes to mean another follower of that trail.
9. A follower from a trail with a different name never reads, moves or removes one of this trail's followers, whatever either trail has been through.
10. A call that's refused changes nothing.
11. A trail's name makes no difference to its readings, its length or its room to back up, though shunting is refused between two trails with one name.
12. Uncoupling and coupling never lose or duplicate a follower, or change its reading, apart from one at the rear's very head.
13. Uncoupling and at once coupling again at the same distance gives back every reading, the length and the room to back up.
14. All of these rules hold after any amount of uncoupling and coupling.
15. Carrying straight on leaves the same head, length and room to back up as going forward would.
16. However many times in a row the leader carries straight on, the trail gains at most one sample, short of the denominator's limit.
17. A program can be released with no extra step or setting, whichever calls it makes and with any type of sample that they allow. It then answers as its ordinary build does.

## Other rules that a user would notice
- The trail is cut at an exact distance, and not at a sample, so how far the leader can back up doesn't depend on how its samples were spaced.
- Removing a follower, or moving it nearer, doesn't trim. Its history stays until the leader next goes forward, carries straight on or jumps.
- A follower may be added or moved beyond what's kept. It has no reading until the trail has grown to reach it.
- "Beyond what's kept" is measured from the farthest follower, even one that the trail hasn't reached. The leader can't back up until the trail has passed it, even if nothing has been trimmed.
- The sample given to `back_up` is the new head, and is never blended with the older path. If it's off that path, followers step across to it at the turning point.
- Backing up past a jump takes followers back through it, wherever the leader's own sample is.
- Exactly on a sample, a reading has that sample as `behind`, the next as `ahead` and a numerator of 0, so a heading can still be worked out. At the head or a jump's takeoff there's no next.
- Where a jump of no distance has its takeoff and landing at one place, the reading is the landing.
- An uncoupled trail's head is the given sample, even if the cut is at 0, where `back_up` would drop it.
- A joint is crossed as a jump of no distance is, and exactly at the joint the reading is the front's. That may be partway between two of the front's samples.
- A follower that's handed over joins its new trail then, after those that are already there, and in the order of the list. Moving a follower doesn't change when it joined.
- A rear with no followers can be coupled at a joint beyond 2^62 - 1, since that limit is only on followers.
- If a joint is partway along the head's stretch, carrying straight on changes that stretch only as far back as the joint. That's so even if the path behind it was uncoupled from the same stretch.
