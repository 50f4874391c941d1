# Counting Trees by Angle

A forestry trainer for the terminal. You walk a generated wood, choose sample points, and at each
one turn on the spot and count the trunks that look wider than an angle gauge. The program turns
your tallies into trunk area per acre. Its review gives the true total, lists every tree that you
missed or wrongly counted, and splits your error into miscounts, choice of points and luck.

    stet build
    tmp/main             # a new wood
    tmp/main --wood 7    # the same wood every time, to retry or to set for a class

It's laid out for a UTF-8 terminal of 80 by 24 or more, and looks best in full color. On a terminal
with only 16 colors it uses none, since they can't keep one trunk apart from the next.

| Where | Keys |
|-|-|
| Walking | Arrows or `h j k l` walk, and Shift goes faster. Enter takes a point. `g` changes the gauge, before your first point. `r` opens the review. |
| At a point | ← and → turn to the next trunk. Space counts it or takes it back. `a` and `d` step aside, to see behind a trunk. `t` tapes it. Enter finishes the point, and Esc drops it. |
| In the review | ← and → change the page, and ↑ and ↓ move through it. Esc goes back for more points. `n` starts a new wood, after asking. |
| Anywhere | `?` shows the instructions, and `q` quits, after asking if you have work in hand. |

A tree belongs in a sample when its distance is within a limit: 2.75, about 1.94 or 1.375 feet for
each inch of diameter, with a gauge of factor 10, 20 or 40. Each counted tree stands for that factor
in square feet per acre. NOTES.md has the other rules.

## What's proved
These hold for every wood and gauge. They're about what the program works out and remembers, and,
but for the last, stop short of the screen and the keys. They don't rule out a crash.

- A spot's true sample has exactly the trees whose straight-line distance is within their limits,
  whatever hides them.
- The review's list has every missed or wrongly counted tree, under the right fault, and no tree
  that you got right. An open review is always that of your present points and gauge.
- The view that's chosen for a miscounted tree shows as much of it as any step aside would.
- The true total is the trunk area of all the trees, and your estimate is the factor times your
  mean tally, each to the nearest tenth.
- A point's Belong is the size of its true sample. Its Usual is the mean of that over the spots
  with the same kind of ground. Listing the spots, and telling their kinds apart, is only tested.
- The miscounts' share is what the trees that you counted too many or too few are worth, to within
  a tenth. It's zero if you count the right number at every point. Choice of points is the factor
  times your points' mean Usual, less the true total. Luck is the rest of the error.
- "Well spread" is never among the notes on choice of points when that share, high or low, is more
  than a tenth of the true total. That you do get it when it's deserved is only tested.
- At a point, a trunk whose width works out greater than your gauge's is in, and one that works out
  less is out, wherever you've stepped. Comparing a tape reading's distance with its limit always
  gives the right answer. That the screen has the reading for your gauge and tree is only tested.
- You can count every tree that belongs, by stepping as far to the right as you can and turning.
  That you also get to see it is only tested.
- The gauge is empty only when there's no trunk to turn to.
- A point is taken at the spot where you stand, however many you've taken, and stays there. Taking
  it doesn't move you.
- Counting changes only the tree in the gauge. Turning, stepping aside and taping don't change your
  tally, and finishing a point records it as you left it.
- Once you've finished a point, nothing changes it, the wood or the gauge until you start a new wood.
- It takes your `y` to a question to start a new wood, or to quit once you've finished a point,
  Ctrl-C aside. What the question says, and that no key gets past it, is only tested.

## What's only tested
- That the keys do what's said here, and that the screen shows those numbers, lists and widths. The
  tape, the picture and the review's three pages are compared with separate, plain working
  (src/plain.tests), with each gauge and with points at different spots.
- That a point starts with an empty tally.
- That colors don't join the sighted trunk to its neighbors, and that no screen is cut short at
  80 by 24 or more.
- The summary's bars, the drawing of a miscounted tree, and the reason that's given for it.
- Which points are near the edge or each other, luck's normal range, and the rest of the advice.
- Which trunks hide which, and that stepping aside brings some of each tree that belongs into sight.
  test/every_spot.stet tries every open spot of 8 woods with each gauge, and slow/many_woods.sh of
  300. There are rare exceptions, in woods 8027, 10251 and 78437 with factor 10. There the gauge
  stops at the tree once you're 16 feet aside, and you tape it unseen.
- That woods are believable, and that the same number grows the same one.

To check a change, run `stet prove --thorough` and `stet test --thorough --scripts`.
