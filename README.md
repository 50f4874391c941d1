# Counting Trees by Angle

A forestry trainer for the terminal. You walk a generated wood, choose sample points, and at each
one turn on the spot and count the trunks that look wider than an angle gauge. The program turns
your tallies into trunk area per acre. Its review gives the true total, lists every tree that you
missed or wrongly counted, and splits your error into miscounts, choice of points and luck.

    stet build
    tmp/main                          # a new wood
    tmp/main --wood 7                 # the same wood every time, to retry or to set for a class
    tmp/main --wood 7 --anchor 1,1    # and with any stakes lined up on that spot

It's laid out for a UTF-8 terminal of 80 by 24 or more, and looks best in full color. On a terminal
with only 16 colors it uses none, since they can't keep one trunk apart from the next.

| Where | Keys |
|-|-|
| Walking | Arrows or `h j k l` walk, and Shift goes faster. Enter takes a point. Before your first point, `g` changes the gauge and `s` the stakes. `r` opens the review. |
| At a point | ← and → turn to the next trunk. Space counts it or takes it back. `a` and `d` step aside, to see behind a trunk. `t` tapes it. Enter finishes the point, or leads to its next mirage, after asking if you haven't turned fully. Esc drops the point. At a mirage, `b` goes back a circle. |
| In the review | ← and → change the page, and ↑ and ↓ move through it. Esc goes back for more points. `n` starts a new wood, after asking. |
| Anywhere | `?` shows the instructions, where → turns to the page on stakes. `q` quits, after asking if you have work in hand. |

A tree belongs in a sample when its distance is within a limit: 2.75, about 1.94 or 1.375 feet for
each inch of diameter, with a gauge of factor 10, 20 or 40. Each counted tree stands for that factor
in square feet per acre. NOTES.md has the other rules.

## Cruising by stakes
A cruise starts free: you choose the points, and those near the edge read low. A forester follows a
grid instead. Press `s` to step through 6, 10, 15 and no stakes, which are 55 by 22, 22 by 33 and
22 by 22 paces apart, east by south. A new wood keeps your choice.

**Stakes.** Both maps mark untaken stakes with `+`, and you're told the paces to the nearest. Take
them in any order, by pressing Enter on each. Every grid passes through the wood's anchor, a spot
that comes from its number. `--anchor C,R` sets it for the first wood, in paces east and south of
the north-west spot, from 0,0 to 109,65. A stake with a trunk in its way moves to the nearest open
spot.

**Mirages.** Near the edge, part of your circle is empty field. To make up for it, you count again
from the stake's mirage, which is its mirror image in that edge. Near two edges there are three:
west or east, north or south, and the corner. Finishing one circle leads to the next, where you turn,
step aside, tape and count from an empty tally. Widths, distances and hiding are from the mirage, so
one tree can count up to four times. The circles add up to one point. Esc at any of them drops them
all, and leaves the stake untaken. The review judges each circle by itself, and names the mirage of
each miscount.

**Going back.** If you pressed Enter too soon, `b` takes you from a mirage back into the circle
before, just as you left it: your tally, your tape readings, the trunk in the gauge, your steps aside
and how far you had turned. Work there as usual, and go on with Enter, or press `b` again to go back
another circle. The circle that you leave is dropped, and starts afresh when you come to it again,
so you're asked first if it has a tally. `b` stays within the point in progress. Finishing its last
circle finishes the point for good, and a dropped point's circles are gone.

**Limits.** Once you've taken every stake, the grid has chosen your points, so your error is all
miscounts and luck. You also get 95% limits, from your own tallies alone, right or wrong: the factor,
times the tallies' sample standard deviation, over the square root of their number, times 2.571,
2.262 or 2.145 for 6, 10 or 15 stakes. The Summary says whether they hold the true total. Luck's
normal range is then the least figure that luck stays within from at least 95% of the wood's 7,260
anchors, with your gauge and grid. The limits usually run wide, because they treat the stakes as if
they were scattered at random, and a grid covers the stands more evenly than that. But with 6 stakes
they run narrow in about one wood in ten, and your tallies can't reveal it.

## What's proved
These hold for every wood and gauge, and in every circle, at a mirage too. They're about what the
program works out and remembers. Only the last is about the keys, and none is about what the screen
shows. They don't rule out a crash.

- A spot's true sample has exactly the trees whose straight-line distance is within their limits,
  whatever hides them.
- The review's list has every missed or wrongly counted tree, under the right fault, and no tree
  that you got right. That it lists each miscount just once is only tested.
- An open review is always that of your present points and gauge.
- The view that's chosen for a miscounted tree shows as much of it as any step aside would.
- The true total is the trunk area of all the trees, and your estimate is the factor times your
  mean tally, each to the nearest tenth.
- On the review's Points page, Belong is a faultless count at that point, in all of its circles.
  Usual is the mean of that count over all spots with the same kind of ground. Listing the spots,
  and telling their kinds apart, is only tested.
- The miscounts' share is what the trees that you counted too many or too few are worth, to within
  a tenth. It's zero if you count the right number at every point. Choice of points is the factor
  times your points' mean Usual, less the true total, or zero once every stake is taken. Luck is
  the rest of the error.
- "Well spread" is never among the notes on choice of points when that share, high or low, is more
  than a tenth of the true total. That you do get it when it's deserved is only tested.
- Once every stake is taken, luck's normal range is the least figure that a faultless cruise's luck
  stays within from at least 95% of the anchors. That your own luck is the one that was worked out
  for your anchor is only tested.
- The note on luck calls it ordinary when it's within its range. Beyond that, a staked cruise's note
  ends "That's rare luck, and none of your doing.", however many stakes you've taken.
- A trunk whose whole width works out greater than your gauge's is in, and one that works out less
  is out, wherever you've stepped. A tape reading's distance is within its limit exactly when the
  tree is in. That you're shown the reading for your gauge and tree is only tested.
- You can count every tree that belongs, by stepping as far to the right as you can and turning.
  That you also get to see it is only tested.
- The gauge is empty only when there's no trunk to turn to.
- A circle starts as fully turned only if there's no trunk to turn to from its point, and nothing
  but turning makes it so. That turning all the way round does is only tested.
- A point is taken at the spot where you stand, however many you've taken, and stays there. Taking
  it doesn't move you.
- Counting changes only the tree in the gauge. Turning, stepping aside and taping don't change your
  tally, and finishing a circle records it as you left it.
- Going back puts you in the circle before, exactly as you left it, and leaves those before that as
  they were. With no earlier circle in this point, you stay as you are. However often you go back,
  the finished point has each of its circles once, as you last left it.
- A grid's stakes are at the spots that line up with the anchor, and a blocked one is at the nearest
  open spot. The paces between stakes are only tested.
- In a staked cruise every point is at a stake, no stake is taken twice, and any that's left can be
  taken.
- A stake's point is finished only after one circle there and one at each of its mirror images in
  the edges that it's near. Each starts with an empty tally, and no trunk is ever in the way at a
  mirage. How close counts as near, and the mirages' order and names, are only tested.
- A free cruise's point has just one circle.
- You get limits exactly when you've taken as many points as there are stakes, and they're what the
  formula above gives for your own tallies, to the nearest tenth.
- Once you've finished a point, nothing changes it, the wood, the gauge or the stakes until you start
  a new wood.
- It takes your `y` to a question to start a new wood, to finish a circle that isn't fully turned,
  to go back from a circle with a tally, or to quit once you've finished a point, Ctrl-C aside. The
  other questions, such as the one before Esc drops a point, are only tested. So are their words,
  and that no key gets past them.

## What's only tested
- That the keys do what's said here, and that the screen shows those numbers, lists and widths. The
  tape, the picture and the review's three pages are compared with separate, plain working
  (src/plain.tests), with each gauge and with points at different spots and mirages.
- That a free cruise's point starts with an empty tally.
- That the screen looks the same when you go back, that a circle you dropped loses its tape readings
  and steps too, and what you're told when there's no circle to go back to.
- That a staked cruise is fair. test/fair.stet averages complete, faultless cruises over every
  anchor of 40 woods, with each gauge and grid, and slow/many_woods.sh of 2,000. The worst of those
  is 0.9% low, and the rule allows 2%.
- That anchors fall evenly, the paces that you're told to the nearest stake, and the Summary's
  "hold" or "miss".
- That colors don't join the sighted trunk to its neighbors, and that no screen is cut short at
  80 by 24 or more. If the walking screen has no room for all your tallies, it shows the newest.
- The summary's bars, the drawing of a miscounted tree, and the reason and lesson that it's given.
- Which points are near the edge or each other, luck's normal range in a free cruise or while stakes
  remain, and the rest of the advice.
- Which trunks hide which, and that stepping aside brings some of each tree that belongs into sight.
  test/every_spot.stet tries every open spot and mirage of 8 woods with each gauge, and
  slow/many_woods.sh of 300. There are rare exceptions, in woods 8027, 10251 and 78437 with factor
  10. There the gauge stops at the tree once you're 16 feet aside, and you tape it unseen.
- That woods are believable, and that the same number grows the same one.

To check a change, run `stet prove --thorough` and `stet test --thorough --scripts`.
