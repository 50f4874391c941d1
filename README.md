# Counting Trees by Angle

This is a forestry trainer for the terminal. It teaches you to estimate how much timber a wood holds
without measuring every tree. Timber here means trunk area: the area of all the trunks, if they were
cut across at breast height, in square feet per acre.

A forester does this by a **cruise**, which is a walk through the wood that stops at several sample
points. At each point you hold a small **gauge** at arm's length, turn a full **circle** on the spot,
and count the trunks that look wider than the gauge. That count is the point's **tally**. Each
counted tree stands for the same trunk area, whatever its size, and that area is the gauge's
**factor**: 10, 20 or 40 square feet per acre. Your estimate is the factor times your mean tally.

A trunk looks wider than the gauge when its distance is within a **limit** that its diameter sets.
The limit is 2.75, about 1.94 or 1.375 feet for each inch of diameter, with factor 10, 20 or 40. A
tree within its limit belongs in your tally even if another trunk hides it. So you step aside to look
behind trunks, and measure doubtful ones with a tape.

The program grows a wood for you to cruise, and then reviews your work. The **review** gives the true
total, and lists every tree that you missed or wrongly counted. It splits your error into miscounts,
choice of points and luck.

## A first cruise
Build the program, and start it in wood 7.

    stet build
    tmp/main --wood 7

1. Press Enter to close the instructions. You're in the middle of the wood, with a factor of 20.
2. Press Enter to take a point there. Tree 218 is in the gauge, and looks wider, so press Space to
   count it.
3. Press → twice, and then Space, to pass over tree 332 and count tree 128.
4. Press → and Space to count tree 592. Your tally is now 3.
5. Press Enter to finish the point. You haven't turned the whole circle, so press `y` to confirm.
6. Press `r` for the review.

Its Summary shows these figures, in square feet per acre.

    Your estimate       60.0
    True total         105.7
    Error              -45.7
    Miscounts         -100.0
    Choice of points    +2.2
    Sampling luck      +52.1

By stopping early you missed five trees, and → lists them. A real cruise turns every circle fully,
and takes six or more points. Press `q` and then `y` to quit.

## Running it
    tmp/main                          # a new wood
    tmp/main --wood 7                 # the same wood every time, to retry or to set for a class
    tmp/main --wood 7 --anchor 1,1    # and with any stakes lined up on that spot (see below)

The program needs a UTF-8 terminal of 80 by 24 or more, and looks best in full color. On a terminal
with only 16 colors it uses none, since they can't keep one trunk apart from the next.

| Where | Keys |
|-|-|
| Walking | Arrows or `h j k l` walk, and Shift goes faster. Enter takes a point. Until you finish your first point, `g` changes the gauge and `s` the stakes. `r` opens the review. |
| At a point | ← and → turn to the next trunk. Space counts it or takes it back. `a` and `d` step aside, to see behind a trunk. `t` tapes it. Enter finishes the circle, after asking if you haven't turned fully. Esc drops the point. At a mirage, `b` goes back a circle. |
| In the review | ← and → change the page, and ↑ and ↓ move through it. Esc goes back for more points. `n` starts a new wood, after asking. |
| Anywhere | `?` shows the instructions, where → turns to the page on stakes. `q` quits, after asking if you have work in hand. |

NOTES.md has the finer rules.

## Cruising by stakes
A cruise starts free: you choose the points, and those near the edge read low. A forester follows a
grid of stakes instead. Press `s` to step through 6, 10, 15 and no stakes. The grids are 55 by 22,
22 by 33 and 22 by 22 paces apart, east by south. A new wood keeps your choice.

**Stakes.** Both maps mark untaken stakes with `+`, and you're told the paces to the nearest. Take
them in any order, by pressing Enter on each. You can't take a point anywhere else. Every grid passes
through the wood's anchor, a spot that its number draws evenly from all 7,260. `--anchor C,R` sets it
for the first wood, in paces east and south of the north-west spot, from 0,0 to 109,65. A stake with
a trunk in its way moves to the nearest open spot.

**Mirages.** Near the edge, part of your circle is empty field. To make up for it, you count again
from the stake's mirage, which is its mirror image in that edge. Near two edges there are three, in
this order: west or east, north or south, and the corner. Finishing one circle leads to the next,
where you turn, step aside, tape and count afresh. Widths, distances and hiding are from the mirage,
so one tree can count up to four times. The circles add up to one point. Esc at any of them drops
them all, and leaves the stake untaken. The review judges each circle by itself, and names the mirage
of each miscount.

**Going back.** If you pressed Enter too soon, `b` takes you from a mirage back into the circle
before, just as you left it: your tally, your tape readings, the trunk in the gauge, your steps aside
and how far you had turned. Work there as usual, and go on with Enter, or press `b` again to go back
another circle. Any circle that you go back from is dropped, and starts afresh when you come to it
again, so you're asked first if it has a tally. `b` stays within the point in progress. Finishing its
last circle finishes the point for good, and a dropped point's circles are gone.

**95% limits.** Once you've taken every stake, the grid has chosen your points, so your error is all
miscounts and luck. You also get 95% limits, which say how far your estimate may be from the true
total, and the Summary says whether they hold it. They come from your own tallies alone, right or
wrong: the factor, times the tallies' sample standard deviation, over the square root of their
number, times 2.571, 2.262 or 2.145 for 6, 10 or 15 stakes.

The limits usually run wide, because they treat the stakes as if they were scattered at random, and a
grid covers the wood more evenly than that. **But with 6 stakes they run narrow in about one wood in
ten, and your tallies can't reveal it.**

## What's proved
The compiler proves these for every wood and gauge, and in every circle, at a mirage too. They're
about what the program works out and remembers. Only the last is about the keys, and none is about
what the screen shows. They don't rule out a crash.

### Which trees belong
- A spot's true sample has exactly the trees whose straight-line distance is within their limits,
  whatever hides them.
- A trunk whose whole width works out greater than your gauge's is in, and one that works out less
  is out, wherever you've stepped.
- A tape reading's distance is within its limit exactly when the tree is in.
- You can count every tree that belongs, by stepping as far to the right as you can and turning.

### Taking a point
- A point is taken at the spot where you stand, however many you've taken, and stays there. Taking
  it doesn't move you. A free cruise's point has just one circle.
- The gauge is empty only when there's no trunk to turn to.
- A circle starts as fully turned only if there's no trunk to turn to from its point, and nothing
  but turning makes it so.
- Counting changes only the tree in the gauge. Turning, stepping aside and taping don't change your
  tally, and finishing a circle records it as you left it.

### Stakes, mirages and going back
- A grid's stakes are at the spots that line up with the anchor, and a blocked one is at the nearest
  open spot.
- In a staked cruise every point is at a stake, no stake is taken twice, and any that's left can be
  taken.
- A stake's point is finished only after one circle there and one at each of its mirror images in
  the edges that it's near. Each starts with an empty tally, and no trunk is ever in the way at a
  mirage.
- Going back puts you in the circle before, exactly as you left it, and leaves those before that as
  they were. With no earlier circle in this point, you stay as you are. However often you go back,
  the finished point has each of its circles once, as you last left it.

### The review's lists
- An open review is always that of your present points and gauge.
- Its list has every missed or wrongly counted tree, under the right fault, and no tree that you got
  right.
- The view that's chosen for a miscounted tree shows as much of it as any step aside would.
- On the Points page, Belong is a faultless count at that point, in all of its circles. Usual is the
  mean of that count over all spots with the same kind of ground.

### The review's figures and notes
- The true total is the trunk area of all the trees, and your estimate is the factor times your
  mean tally, each to the nearest tenth.
- The miscounts' share of the error is what the trees that you counted too many or too few are worth,
  to within a tenth. It's zero if you count the right number at every point.
- Choice of points is the factor times your points' mean Usual, less the true total, or zero once
  every stake is taken. Luck is the rest of the error.
- "Well spread" is never among the notes on choice of points when that share, high or low, is more
  than a tenth of the true total.
- Once every stake is taken, luck's normal range is the least figure that a faultless cruise's luck
  stays within from at least 95% of the anchors, with your gauge and grid.
- The note on luck calls it ordinary when it's within its range. Beyond that, a staked cruise's note
  ends "That's rare luck, and none of your doing.", however many stakes you've taken.
- You get 95% limits exactly when you've taken as many points as there are stakes, and they're what
  the formula above gives for your own tallies, to the nearest tenth.

### Keeping your work
- Once you've finished a point, nothing changes it, the wood, the gauge or the stakes until you start
  a new wood.
- It takes your `y` to a question to start a new wood, to finish a circle that isn't fully turned,
  to go back from a circle with a tally, or to quit once you've finished a point, Ctrl-C aside.

## What's only tested
Tests check these on many examples, but they aren't proved.

### The keys and the screen
- The keys do what's said here, and the screen shows the right numbers, lists and widths. The tape,
  the picture and the review's three pages are compared with separate, plain working
  (src/plain.tests), with each gauge and with points at different spots and mirages.
- Colors don't join the sighted trunk to its neighbors.
- No screen is cut short at 80 by 24 or more. If the walking screen has no room for all your tallies,
  it shows the newest.

### The wood, and which trees belong
- Woods are believable, and the same number grows the same one.
- The tape reading that you're shown is the one for your gauge and tree.
- Near trunks hide far ones, and stepping aside brings some of each tree that belongs into sight.
  test/every_spot.stet tries every open spot and mirage of 8 woods with each gauge, and
  slow/many_woods.sh of 300. There are rare exceptions, in woods 8027, 10251 and 78437 with factor
  10. There the gauge stops at the tree once you're 16 feet aside, and you tape it unseen.

### Taking a point
- A free cruise's point starts with an empty tally.
- Turning all the way round completes a circle.

### Stakes, mirages and going back
- A staked cruise is fair. test/fair.stet averages complete, faultless cruises over every anchor of
  40 woods, with each gauge and grid, and slow/many_woods.sh of 2,000. The worst of those is 0.9%
  low, and the rule allows 2%.
- Anchors fall evenly, the stakes are the stated paces apart, and you're told the right paces to the
  nearest.
- A stake counts as near an edge at the distance that NOTES.md gives, and its mirages have the right
  order and names.
- The screen looks the same when you go back, and a circle that you dropped loses its tape readings
  and steps too. You're told when there's no circle to go back to.

### The review's lists
- Each miscount is listed just once, with the right picture, reason and lesson.
- The mean for Usual takes in every spot, and tells the kinds of ground apart.
- The right points are said to be near the edge or each other.

### The review's figures and notes
- The Summary's bars match its figures, and it rightly says that your limits "hold" or "miss".
- Luck's normal range is right in a free cruise, and while stakes remain. Once every stake is taken,
  your own luck is the one that was worked out for your anchor.
- You do get "Well spread" when it's deserved, and the rest of the advice fits your cruise.

### Keeping your work
- The other questions are asked, such as the one before Esc drops a point with a tally.
- Each question has the right words, and no key gets past it.

## Changing the program
AGENTS.md says where things are. To check a change, run `stet prove --thorough` and
`stet test --thorough --scripts`.
