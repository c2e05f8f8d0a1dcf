# Reviews

## 2027-01-08, at ebc1d41: no bug found
I tried these from a separate project that adds the package:
- 6,000 random journeys of three trails with Text samples, against a model of my own. They mixed every move, shunting, copies and every refusal, with tied followers, cuts on and beside each sample, and distances up to 2^62 - 1. Every reading, length, room and handover agreed, and so did `between` at the ends of Int.
- Empty and 32 KB samples, a trail of trails, and pushing a sample that was read from the same trail. The compiler refuses a reading that's held across a move.
- Timings with about 130,000 and a million cars: all tied, spaced by 2^32, replaced over and over, creeping, rocking, dropped from a moving train, picked up one by one, and backed into a siding. No run took over 4 s.

### Gaps for the owner to decide
Each follows from README.md or NOTES.md, but could hurt a user. The worst is first. "The train" starts at sample 0 with allowance 50 and name 1, has cars at 30 and 150, and has made `push(100, 100)` and `push(200, 100)`.

1. **A push of 0 doesn't start a straight, so the corner is cut.** Start at (0, 0) with a car at 100. After `push((100, 0), 100)`, `push((100, 0), 0)` and `carry_straight_on((100, 100), 100)`, the car is at (50, 50), and not at the corner (100, 0). A slow game that pushes on a straight's first frame meets this whenever that frame's distance rounds to 0. Is a warning enough?
2. **Backing up over a jump forgets it.** Start at 0 with allowance 100. After `push(100, 100)`, `jump(5000)`, `push(5010, 10)`, `back_up(90, 20)` and `push(5010, 20)`, `at(10)` reads 10/20 from 90 to 5010, across the portal. Is it enough to tell users to report the jump again?
3. **Inching forward loses a siding.** Couple a siding of 1000 behind the train at 150, and it has room to back up 1000. Carry straight on by 1, and it has 50. Should laid track last longer?
4. **Rocking on a straight saves no samples.** With allowance 150,000, backing up 1 and carrying straight on 2, 200,000 times, leaves 150,001 different samples. This is the cost of the answer to NOTES.md's open question.
5. **Uncoupling and coupling again leaves a joint in a straight.** Do that to the train at 10, and carry straight on 20 to sample 220. At 30 it reads 90/120 from 100 to 220, but at 31 it reads 89/100 from 100 to 200, the sample that was replaced. On a true straight no car is misplaced.

The owner has accepted two other limits, and both are as described:
- Trails with one name can't be told apart. An old `Follower` passed for another car after a rollback, and after uncoupling twice under one name.
- Dropping car after car from a standing train takes quadratic time: 0.4 s for 10,000 cars, and 8.6 s for 40,000.
