# Reviews

## 2027-01-08, at ebc1d41: no bug found
I tried these from a separate project that adds the package:
- 6,000 random journeys of three trails with Text samples, against a model of my own. They mixed every move, shunting, copies and every refusal, with tied followers, cuts on and beside each sample, and distances up to 2^62 - 1. Every reading, length, room and handover agreed, and so did `between` at the ends of Int.
- Empty and 32 KB samples, a trail of trails, and pushing a sample that was read from the same trail. The compiler refuses a reading that's held across a move.
- Timings with about 130,000 and a million cars: all tied, spaced by 2^32, replaced over and over, creeping, rocking, dropped from a moving train, picked up one by one, and backed into a siding. No run took over 4 s.

### Gaps for the owner to decide
Each follows from README.md or NOTES.md, but could hurt a user. The worst is first. "The train" starts at sample 0 with allowance 50 and name 1, has cars at 30 and 150, and has made `push(100, 100)` and `push(200, 100)`.

1. **A push of 0 doesn't start a straight, so the corner is cut.** Start at (0, 0) with a car at 100. After `push((100, 0), 100)`, `push((100, 0), 0)` and `carry_straight_on((100, 100), 100)`, the car is at (50, 50), and not at the corner (100, 0). A slow game that pushes on a straight's first frame meets this whenever that frame's distance rounds to 0. Is a warning enough?
2. **Backing up over a jump forgets it.** Start at 0 with allowance 100. After `push(100, 100)`, `jump(5000)`, `push(5010, 10)`, `back_up(90, 20)` and `push(5010, 20)`, `at(10)` reads 10/20 from 90 to 5010, across the portal. Is it enough to tell users to report the jump again?
3. **Inching forward loses a siding.** Couple a siding of 1000 behind the train at 150, and it has room to back up 1000. Carry straight on by 1, and it has 50. Should laid track last longer?
4. **Rocking on a straight saves no samples.** With allowance 150,000, backing up 1 and carrying straight on 2, 200,000 times, leaves 150,001 different samples. This is the cost of the answer to NOTES.md's open question.
5. **Uncoupling and coupling again leaves a joint in a straight.** Do that to the train at 10, and carry straight on 20 to sample 220. At 30 it reads 90/120 from 100 to 220, but at 31 it reads 89/100 from 100 to 200, the sample that was replaced. On a true straight no car is misplaced.

The owner has accepted two other limits, and both are as described:
- Trails with one name can't be told apart. An old `Follower` passed for another car after a rollback, and after uncoupling twice under one name.
- Dropping car after car from a standing train takes quadratic time: 0.4 s for 10,000 cars, and 8.6 s for 40,000.

## 2027-01-08, at c389a2b: one bug found
The last review compared answers, so this one looked at using and shipping the package. I tried:
- `stet release` of README.md's four examples, the demo and small programs that make one kind of call, each in a new project.
- The package's tests as JavaScript, as Wasm and optimized. All that can run there passed.
- Samples that are NaN, Frozen, boxed or recursive, a trail built as a `const`, coupling two trails of one list, and eight tasks that each drive a copy of one trail.
- Memory after a million cars were removed at random, uncoupled or coupled away (under 230 KB was left), 10 million moves of followers, 50 million jumps on the spot, and speeds that keep growing and shrinking the trail. No run took over 2 s.

### Bug: a program that uncouples or couples can't be released
**Input.** In an empty folder, write `stet 55` to package.stet, and run `stet add DIR local/trail`. Save README.md's example under Shunting, unchanged, as src/main.stet, and run `stet release`.

**The right answer.** It releases out/main, which prints "The car is still at 850". SPEC.md asks for a package that other programs import, a release is how they ship, and README.md gives no warning. Its other three examples release and print what they show.

**What it did.** It exits with 1, and "FAILED: 22 errors. Nothing was built." All are in the package's history.stet and trail.stet. The first is:

> deps/local.trail/history.stet:89:24: error: unproved: This call may not satisfy a `require` clause, and `must only panic explicitly` covers it. This is in package `local/trail`. Its author needs to fix it.

- Either call is enough. Take `var t = Trail<Int>.new(0, allowance: 10)`, make one call, and print `t.length()`. `t.uncouple(0, 0, name: 1)` gives 1 error, at trail.stet:160:36. `t.couple(edit r, 0)`, where r is a new trail named 1, gives 13. Every program that I tried without those two calls released.
- The example fails in the same way with `--thorough`, `--fresh` or `--js`, and after `stet prove --thorough` and `stet prove deps`, which both pass. I found no way for a user to release it.
- `stet build` of the example works and prints the right line, and `stet release` in the package's own folder passes.

### More gaps for the owner to decide
The five above still stand, and "the train" is the same.

6. **A trail can't be saved to a file.** README.md says that "a game can save and roll back", but that's only by a copy in memory. `Game is json.Json` doesn't compile if Game holds a `Trail<Int>`, and no call lists a trail's samples or followers. Should a saved game be able to hold its trains?
7. **Letting a follower out can make it vanish.** Start at 0 with no allowance and a cart at 100, and `push(200, 200)`. Move the cart to 101, and it has no reading. Likewise, move the train's last car to 60, `push(201, 1)` and move it back to 150: it has no reading, and the room to back up is 0. A stretchy rope would meet this. Should README.md say that the allowance has to cover the stretch too?
8. **Inching away from a dropped car loses the joint.** Uncouple the train at 100, then `push(201, 1)` and `back_up(200, 1)`. It's just where it was, but its length is 79, so coupling at 100 is refused as `:off_the_trail`. Only a comment in README.md's example hints that the allowance has to cover the way from the last car to the joint.
