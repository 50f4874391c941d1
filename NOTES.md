# Notes

## Rules that must always hold
1. A tree belongs in my sample exactly when its distance is within the limit set by its diameter,
   even if another trunk hides it.
2. The review lists every tree that I missed or wrongly counted, and blames me for no other.
3. The true total comes from all the trees, wherever I went and whatever I counted.
4. My estimate and my 95% limits come from my own tallies alone, right or wrong, and a point with no
   trees counts too.
5. Miscounts, choice of points and luck add up to my whole error, and a perfect count is never
   charged with a miscount.
6. The gauge and the tape never mislead me. A trunk that looks wider than the gauge is in, one that
   looks narrower is out, and the tape settles the rest.
7. I can find and count every tree that belongs, if I step aside to look.
8. A point that I've finished is never changed, removed or reopened by `b`, since the review may
   have shown me its answers. I lose it only by starting a new wood or quitting, and no single key
   does that but Ctrl-C or my `y` to a question.
9. I'm never told "Well spread" while choice of points is more than a tenth of the true total.
10. Every point is taken where I stand.
11. A staked cruise is fair: over all of a wood's anchors, complete faultless cruises average within
    2% of the true total.
12. Every rule about finding, taping and miscounting trees holds at a mirage too.
13. When I go back, I find the circle exactly as I left it. However often I do, each circle is in my
    tally and my review once, as I last left it.
14. Enter alone, however often I press it, never finishes a circle that has a trunk to turn to from
    its point, if I haven't turned in it.
15. A staked cruise's review never puts luck down to me. With every stake taken, luck is called rare
    from at most one anchor in twenty, in every wood.

## Other rules
### The wood, and walking in it
- "Timber" means trunk area (basal area), per acre and for the whole wood. There are no heights or
  board feet.
- The wood is 660 by 396 feet, which is 6 acres. The student walks in paces of 6 feet, can't leave
  the wood except to count at a mirage, and isn't stopped by trunks.
- A point can't be taken within half a foot of a trunk's bark.
- A spot is near the edge if an 18-inch tree outside the wood could count from it: 49.5, 35 or 24.7
  feet for factors 10, 20 and 40.
- Nothing grows beyond the edge, so a free cruise's point near it reads low, and the review puts that
  down to choice of points. On average over many woods, points scattered at random read about 8%, 6%
  or 4% low with factors 10, 20 and 40, and under 1% low if they keep off the edge. One wood can be
  far from that average. With factor 10, points that keep off the edge read 18% low in wood 68, and
  16% high in wood 32.
- If her tallies don't all fit on the walking screen, the list begins "Tallies: …", and shows as
  many of the newest as fit, whole and in order.
- A new wood is never the one that she has just left. Nothing is saved.

### In a circle
- Distance runs from the point to the trunk's center, on flat ground. A tree exactly at its limit
  is in.
- The tape rounds down to a tenth of a foot, except that a tree which is out never reads as a tie.
  It gives the numbers, and leaves the decision to her.
- She can step aside up to 16 feet either way, in steps of 2. As in the field, she keeps her distance
  from the tree, so a step changes what's hidden and never how wide a trunk looks.
- The gauge stops only at trunks that look at least three quarters as wide as it does, and that are
  at least partly in sight from the point or from where she stands, or that she has already sighted.
  Once she's the full 16 feet aside, it stops at wholly hidden ones of that width too, since a rare
  tree is hidden wherever she stands. Others can't be counted or taped.
- If there's no trunk to turn to from the point, the first that a step uncovers goes into the gauge.
- She has turned fully once she has turned at least once, either way, and has had every trunk that
  she can turn to from the point in the gauge. Counting, taping and stepping aside aren't turning. A
  circle with no trunk to turn to from its point needs no turn, even if a step uncovers one.

### Questions and refusals
- She's asked before dropping a point only if one of its circles has a tally. There, as in going
  back, turning, steps and tape readings are dropped with no question.
- The question before quitting is asked even from the review or the instructions. No key reaches
  the screen behind any question. `n` or Esc goes back to it, on the same page and row.
- While she walks, or is in a point's first circle, `b` changes nothing, and she's told "There's no
  circle to go back to." If she has finished a point, she's also told that it can't be changed. In a
  circle, that stays on the screen until she next turns, steps, counts, tapes or leaves it.

### The review
- A figure for the whole wood is six times the rounded figure per acre, so it can be a square foot
  away from the exact one.
- She answers for what the map shows her: which kind of stand a point is in, and whether it's near
  the wood's edge. That's choice of points. How her exact spot differs from other such ground is luck.
- Unless she has taken a whole grid, luck is called ordinary within two standard errors. Two points'
  luck is taken to be correlated by the share of ground that their circles have in common, out to
  that 18-inch limit. So taking one spot again and again doesn't narrow the range.
- Luck that equals its range is ordinary. Beyond the range, only a free cruise is asked whether she
  was drawn to big trunks or openings.
- A free cruise's review names a stand that has a whole point more or less than its share of the
  ground. It also names points that are nearer each other than that 18-inch limit. Those don't bias
  the estimate, so they get a note and no share of the error.
- Four or more points are "Well spread" if they get neither of those notes, none is near the edge,
  and choice of points, high or low, is at most a tenth of the true total, as both are shown. If
  only that last part fails, she's told that their ground is richer or poorer than the wood as a
  whole, and each stand that has no point is named, in the legend's order.
- Miscounts are listed by point, then by circle, and then by tree. Each is pictured from the nearest
  step that shows the most of it. That's nearly always all of it.
- A miscounted tree that's listed as "hidden" or "partly hidden" gets a lesson on stepping aside
  only if she missed it. If she wrongly counted it, the lesson is to tape it first.

### A staked cruise
- `--anchor` doesn't turn stakes on.
- "Nearest" is in a straight line, and ties go north and then west, both for where a blocked stake
  moves and for the stake that she's directed to. A moved stake's mirages are those of its new spot.
- Counted, Belong, Usual and every faultless figure include mirages.
- While stakes remain, the only note on choice of points says how many she has taken.
- A whole grid's range of luck goes by luck as it's shown, high or low, with blocked stakes moved.
- The 95% limits are rounded to the nearest tenth, with a half going up. They hold the true total if
  the error, as shown, is no greater.
- She's never warned off the edge, by the walking screen, the map's shading, the instructions or the
  review. The Points page says which stakes are near it, since Usual depends on that.
