# Counting Trees by Angle

A forestry trainer for the terminal. You walk a generated wood, choose sample points, and at each
one turn on the spot and count the trunks that look wider than an angle gauge. The program turns
your tallies into trunk area per acre. Its review gives the true total, lists every tree that you
missed or wrongly counted, and splits your error into miscounts, choice of points and luck.

    stet build
    tmp/main             # a new wood
    tmp/main --wood 7    # the same wood every time, to retry or to set for a class

It's laid out for a UTF-8 terminal of 80 by 24 or more, and looks best in full color.

| Where | Keys |
|-|-|
| Walking | Arrows or `h j k l` walk, and Shift goes faster. Enter takes a point. `g` changes the gauge, before your first point. `r` opens the review. |
| At a point | ← and → turn to the next trunk. Space counts it or takes it back. `a` and `d` step aside, to see behind a trunk. `t` tapes it. Enter finishes the point, and Esc drops it. |
| In the review | ← and → change the page, and ↑ and ↓ move through it. Esc goes back for more points. `n` starts a new wood. |
| Anywhere | `?` shows the instructions, and `q` quits. |

A tree belongs in a sample when its distance is within a limit: 2.75, about 1.94 or 1.375 feet for
each inch of diameter, with a gauge of factor 10, 20 or 40. Each counted tree stands for that factor
in square feet per acre. NOTES.md has the other rules.

## What's proved
- A spot's true sample has exactly the trees that are within their limits, whatever hides them.
- The review's list has every missed or wrongly counted tree, under the right fault, and no tree
  that you got right.
- The true total is the trunk area of all the trees, and your estimate is the factor times your
  mean tally, each to the nearest tenth.
- Miscounts, choice of points and luck add up to the whole error. If you count the right number of
  trees at every point, the miscounts' share is zero.
- A trunk whose width works out greater than the gauge's is in, and one that works out less is out.
  Comparing the tape's distance with its limit always gives the right answer.
- Counting changes only the tree in the gauge. Turning, stepping aside and taping don't change your
  tally, and finishing a point records it as you left it.

## What's only tested
- That the distance between two places is measured correctly, which the proofs above take as given.
- That the screen shows those numbers, lists and widths, and that the keys do what's said here.
- Which trunks hide which, and that stepping aside can bring every tree that belongs into sight.
- How the error is divided between choice of points and luck, luck's normal range, and the advice.
- That woods are believable, and that the same number grows the same one.
