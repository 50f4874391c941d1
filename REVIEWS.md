# Reviews

## 2027-01-09, after "Take back an Enter pressed too soon"
No bug found.

### What was tried
All of it was in the built program, on a real terminal, except the search for unfair woods.
- 60 random cruises, free and staked, with every gauge and grid, at four terminal sizes, with and
  without color. They were checked against a separate model that took only the trees, stands and
  anchor from the program: stakes, mirages, tape readings, the Summary's figures and limits, each
  point's row and about 3,000 miscounts. They went back a circle 55 times, and the screen's text was
  always just as she had left it. Some dropped a point and took it again, or answered `n` or Esc.
- A tree exactly at its limit (wood 14, spot 67,28, factor 10, tree 821), and one a hair beyond it
  (wood 2, spot 104,37, factor 10, tree 357). The tape and the review get both right.
- Other keys during a question, control keys, pasted text, bad options, no terminal, and the first
  and last wood numbers. Resizing from 1 by 1 up to 700 columns or 150 rows loses nothing.
- test/fair.stet on woods 2,001 to 10,000, where the worst is 0.93% low, and test/every_spot.stet
  on woods 301 to 340, where every tree can be seen.

### For the owner to decide
These are gaps that could hurt a student, worst first. Most look deliberate.
1. **The Enter that finishes a point can't be taken back.** With `--wood 7 --anchor 1,1` and 6
   stakes, finish all four circles at 1,1, and press `b`. She's told "There's no circle to go back
   to. A finished point can't be changed.", and Enter says "You've taken this stake." If the corner
   mirage showed her a tree that she had missed, it now stays in her estimate and limits until she
   starts again. `b` never helps in a free cruise, or at a stake with no mirage. The ticket says
   "the circle that she finished last", but rule 8 says that a finished point never changes. This is
   the open question in NOTES.md.
2. **Part way through a grid, she's asked about a choice that she didn't make.** With
   `--wood 12 --anchor 55,33` and 6 stakes, take the stake where she starts, and press `r`. Luck is
   +136.1, with "Rare luck, or were you drawn to big trunks?", though the grid put her there.
   NOTES.md spares her that only once every stake is taken.
3. **`b` drops tape readings with no question,** if the circle that she leaves has no tally. That's
   so even if she had finished it before. The ticket asks only about a tally, and NOTES.md says so.
4. **A rare tree can't be seen from anywhere.** In wood 8027, at spot 103,28 with factor 10, tree 396
   belongs. The gauge stops at it only when she's 16 feet aside, and it can be taped and counted
   there, as README.md says. But if she misses it, the review pictures only what's in front of it,
   and tells her to "Step aside to look behind wide trunks."
5. **A very long free cruise's tallies don't fit the walking screen.** At 80 by 24, in wood 1 with
   factor 10 and about 11 trees at each point, the list ends in "…" from the 35th point, so the newest
   are the ones hidden. The estimate still uses them all, and the Points page lists them. README.md
   said that no screen is cut short, and now names this exception.

## 2027-01-09, a second look, where the first review didn't go
No bug found.

### What was tried
All of it was in the built program, on a pseudo-terminal, except the last two items.
- The mouse, which the program turns on and no page mentions. 30,000 random clicks, drags, wheel
  turns and keys, at six sizes, gave no panic. No click got past a question or the instructions.
- Ctrl-Z and `fg` in a circle, the review, a question and the instructions, and `bg` with a resize.
  Each came back as it was. Four signals put the terminal back, and closing it ends the program.
- Piping into it, out of it and into itself, and terminals that are dumb, unnamed, or have 8 or 256
  colors. Five new woods, each opened again by its number, had the same map and stakes.
- 73 free cruises, with every gauge and no color. In about a third, a student went by the picture
  and the tape alone: 639 trunks never misled her, and she had no miscount. In the rest, 562 of the
  review's pictures had the trunk's whole width.
- The notes on choice of points in those cruises, against a separate model. They differed only in
  that a stand's share is the rounded percentage on the screen, so one that's 0.99 of a point out
  can be named.
- The 95% limits and luck's normal range, from every anchor of woods 1 to 200, and the figures in
  NOTES.md for scattered points. This was a separate model, with the program's trees.
- test/every_spot.stet on woods 1,001 to 1,600, where every tree can be seen.

### For the owner to decide
These are further gaps, worst first. Each follows the rules as they're written.
1. **A doubled Enter can finish a point for good, with no question.** A circle with just one trunk
   to turn to says "You've turned fully." before she has pressed a key. With `--wood 7 --anchor 0,41`
   and 6 stakes, count tree 118 at 0,41, turn fully, and press Enter twice. The second Enter
   finishes the west mirage, where 118 belongs too. `b` is refused, and the review lists 118 as
   missed. In that wood with factor 20, 725 of the 1,968 spots that have mirages end on a circle
   with one such trunk or none, and at 29 or more of them that trunk belongs. This makes the first
   review's gap 1 easier to fall into.
2. **With 6 stakes, the limits run far too narrow in some woods.** The instructions and README.md
   say that both ranges tend to run wide, and on average they're about right or wide. But in wood
   64 with factor 10, faultless cruises' 95% limits hold the true total from only 52% of anchors,
   and luck is called rare from 40%. With `--wood 64 --anchor 40,10` she gets 175.0 ±35.6 against
   117.7, and "That's rare luck". With each gauge, the limits hold under 90% of the time in about
   one wood in ten. With 10 or 15 stakes the worst is 87%.
3. **A wrongly counted tree can get the lesson for a missed one.** In wood 7, at 9,8 with factor 20,
   step 4 ft right and count tree 677, which is at 50.2 ft with a limit of 46.8 ft. The review
   rightly lists it as wrongly counted. But its lesson is "The rule holds for hidden trees. Step
   aside to look behind wide trunks.", though she did step aside, and her slip was not to tape it.
4. **Keeping off the edge is fair only on average over woods.** NOTES.md says that such points read
   under 1% low, which is so over 200 woods. In one wood, with factor 10, they read from 18% low
   (wood 68) to 16% high (wood 32). That matters to a teacher who sets one wood for a class.
