# Notes

## Open questions about the spec
None.

## Rules that must always hold
1. A tree belongs in my sample exactly when its distance is within the limit set by its diameter,
   even if another trunk hides it.
2. The review lists every tree that I missed or wrongly counted, and blames me for no other.
3. The true total comes from all the trees, wherever I went and whatever I counted.
4. My estimate comes from my own tallies, right or wrong, and a point with no trees counts too.
5. Miscounts, choice of points and luck add up to my whole error, and a perfect count is never
   charged with a miscount.
6. The gauge and the tape never mislead me. A trunk that looks wider than the gauge is in, one that
   looks narrower is out, and the tape settles the rest.
7. I can find and count every tree that belongs, if I step aside to look.
8. A point that I've finished is never changed or removed, until I start a new wood.
9. I'm never told "Well spread" while choice of points is more than a tenth of the true total.
10. No single key, other than Ctrl-C or my `y` to a question, loses a point that I've finished.
11. Every point is taken where I stand.
12. A staked cruise is fair: over all of a wood's anchors, complete faultless cruises average within
    2% of the true total.
13. Every rule about finding, taping and miscounting trees holds at a mirage too.
14. My limits come from my own tallies alone, right or wrong.
15. When I go back, I find the circle exactly as I left it.
16. However often I go back, each circle is in my tally and my review once, as I last left it.
17. Enter alone, however often I press it, never finishes a circle that has a trunk to turn to from
    its point, if I haven't turned in it.
18. With every stake taken, luck is called rare from at most one anchor in twenty, in every wood.
19. A staked cruise's review never puts luck down to me.
20. `b` never reopens a finished point, since the review may have shown me its answers.

## Other rules
- "Timber" means trunk area (basal area), per acre and for the whole wood. There are no heights or
  board feet.
- Distance runs from the point to the trunk's center, on flat ground. A tree exactly at its limit
  is in.
- The wood is 660 by 396 feet, which is 6 acres. The student walks in paces of 6 feet, can't leave
  the wood except to count at a mirage, and isn't stopped by trunks.
- A spot is near the edge if an 18-inch tree outside the wood could count from it: 49.5, 35 or 24.7
  feet for factors 10, 20 and 40.
- A free cruise has no correction at the edge. Nothing grows beyond it, so a point near it reads
  low, and the review puts that down to choice of points. Points scattered at random read about 8%,
  6% or 4% low with factors 10, 20 and 40, and under 1% low if they keep off the edge.
- The gauge stops only at trunks that look at least three quarters as wide as it does, and that are
  at least partly in sight from the point or from where she stands, or that she has already sighted.
  Once she's the full 16 feet aside, it stops at wholly hidden ones of that width too. Others can't
  be counted or taped.
- A rare tree is hidden wherever she stands. It still belongs if it's within its limit, and she
  tapes it unseen, from her last step aside.
- She can step aside up to 16 feet either way, in steps of 2. As in the field, she keeps her distance
  from the tree, so a step changes what's hidden and never how wide a trunk looks.
- A point can't be taken within half a foot of a trunk's bark.
- If there's no trunk to turn to from the point, the first that a step uncovers goes into the gauge.
- She has turned fully once she has turned at least once, either way, and has had every trunk that
  she can turn to from the point in the gauge. Counting, taping and stepping aside aren't turning. A
  circle with no trunk to turn to from its point needs no turn, even if a step uncovers one.
- The gauge's factor is 10, 20 or 40, and can change only before the first point is finished.
- She's asked before finishing a circle without turning fully, going back from a circle with a
  tally, dropping a point with a tally in any of its circles, starting a new wood, or quitting with
  work in hand, even from the review or the instructions. No key reaches the screen behind a
  question. `n` or Esc goes back to it, on the same page and row.
- While she walks, or is in a point's first circle, `b` changes nothing, and she's told "There's no
  circle to go back to." If she has finished a point, she's also told that it can't be changed. In a
  circle, that stays on the screen until she next turns, steps, counts, tapes or leaves it.
- If her tallies don't all fit on the walking screen, the list begins "Tallies: …", and shows as
  many of the newest as fit, whole and in order.
- The tape rounds down to a tenth of a foot, except that a tree which is out never reads as a tie.
  It gives the numbers, and leaves the decision to her.
- A figure for the whole wood is six times the rounded figure per acre, so it can be a square foot
  away from the exact one.
- She answers for what the map shows her: which kind of stand a point is in, and whether it's near
  the wood's edge. That's choice of points. How her exact spot differs from other such ground is luck.
- Miscounts are her estimate less a faultless count at her points. Choice of points is what their
  kinds of ground read on average over the whole wood, less the truth. Luck is the rest. It's called
  ordinary within two standard errors. Two points' luck is taken to be correlated by the share of
  ground that their circles have in common, out to that 18-inch limit. So taking one spot again and
  again doesn't narrow the range.
- A free cruise's review names a stand that has a whole point more or less than its share of the
  ground. It also names points that are nearer each other than that 18-inch limit. Those don't bias
  the estimate, so they get a note and no share of the error.
- Four or more points are "Well spread" if they get neither of those notes, none is near the edge,
  and choice of points, high or low, is at most a tenth of the true total, as both are shown. If
  only that last part fails, she's told that their ground is richer or poorer than the wood as a
  whole, and each stand that has no point is named, in the legend's order.
- The review pictures a miscounted tree from the nearest step that shows the most of it. That's
  nearly always all of it.
- A miscounted tree that's listed as "hidden" or "partly hidden" gets a lesson on stepping aside
  only if she missed it. If she wrongly counted it, the lesson is to tape it first.
- She can go back from a review and add points. A new wood is never the one that she has just
  left. Nothing is saved.

## Other rules of a staked cruise
- Grids of 6, 10 and 15 stakes are 55 by 22, 22 by 33 and 22 by 22 paces apart, east by south. All
  pass through the wood's anchor, which its number draws evenly from all spots. `--anchor` moves it
  for the first wood only, and doesn't turn stakes on.
- The grid, like the gauge, can change only before the first point is finished, and a new wood keeps
  it. Enter is refused anywhere but at an untaken stake.
- A stake with no room to stand moves to the nearest open spot, and its mirages are those of where
  it ends up. "Nearest" is in a straight line, and ties go north and then west, both for that and
  for the stake that she's directed to.
- A stake has a mirage in each edge that it's near, and a third if it's near two. Their circles come
  after the stake's: west or east, north or south, and then the corner. Each starts with nothing
  counted or taped, and is judged by itself. Together they make one point.
- A circle that she has gone back into is unfinished again, so going back from it drops it like any
  other. Only a tally gets a question: turning, steps and tape readings are dropped without one.
- Counted, Belong, Usual and every faultless figure include mirages. Miscounts are listed by point,
  then by circle, and then by tree.
- While stakes remain, the error is split as in a free cruise, and the only note on choice of points
  says how many she has taken.
- Once all are taken, choice of points is zero, and luck is the faultless figure less the true
  total. Its normal range is the least figure that luck, high or low and as shown, stays within from
  at least 95% of the wood's 7,260 anchors. That's for her gauge and grid, with mirages, and with
  blocked stakes moved. Luck equal to the range is ordinary.
- Only then does she get 95% limits: the factor, times the sample standard deviation of her tallies,
  over the root of their number, times 2.571, 2.262 or 2.145. They're rounded to the nearest tenth,
  with a half going up. They hold the true total if the error, as shown, is no greater.
- However many stakes she has taken, luck beyond the range, high or low, gets "That's rare luck, and
  none of your doing." Only a free cruise is asked whether she was drawn to big trunks or openings.
- She's never warned off the edge, by the walking screen, the map's shading, the instructions or the
  review. The Points page still says which stakes are near it, since Usual depends on that.
