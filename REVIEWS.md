# Reviews

## 2027-01-09, after "Take back an Enter pressed too soon"
No bug found.

### What was tried
All of it was in the built program, on a real terminal, except the search for unfair woods.
- 60 random cruises, free and staked, with every gauge and grid, at four terminal sizes, with and
  without color. They were checked against a separate model that took only the trees, stands and
  anchor from the program: stakes, mirages, tape readings, the Summary's figures and limits, each
  point's row and about 3,000 miscounts. They went back a circle 55 times, and the screen's text was
  always just as she had left it. Some dropped a point and took it again, or answered `n` or Esc.
- A tree exactly at its limit (wood 14, spot 67,28, factor 10, tree 821), and one a hair beyond it
  (wood 2, spot 104,37, factor 10, tree 357). The tape and the review get both right.
- Other keys during a question, control keys, pasted text, bad options, no terminal, and the first
  and last wood numbers. Resizing from 1 by 1 up to 700 columns or 150 rows loses nothing.
- test/fair.stet on woods 2,001 to 10,000, where the worst is 0.93% low, and test/every_spot.stet
  on woods 301 to 340, where every tree can be seen.

### For the owner to decide
These are gaps that could hurt a student, worst first. Most look deliberate.
1. **The Enter that finishes a point can't be taken back.** With `--wood 7 --anchor 1,1` and 6
   stakes, finish all four circles at 1,1, and press `b`. She's told "There's no circle to go back
   to. A finished point can't be changed.", and Enter says "You've taken this stake." If the corner
   mirage showed her a tree that she had missed, it now stays in her estimate and limits until she
   starts again. `b` never helps in a free cruise, or at a stake with no mirage. The ticket says
   "the circle that she finished last", but rule 8 says that a finished point never changes. This is
   the open question in NOTES.md.
2. **Part way through a grid, she's asked about a choice that she didn't make.** With
   `--wood 12 --anchor 55,33` and 6 stakes, take the stake where she starts, and press `r`. Luck is
   +136.1, with "Rare luck, or were you drawn to big trunks?", though the grid put her there.
   NOTES.md spares her that only once every stake is taken.
3. **`b` drops tape readings with no question,** if the circle that she leaves has no tally. That's
   so even if she had finished it before. The ticket asks only about a tally, and NOTES.md says so.
4. **A rare tree can't be seen from anywhere.** In wood 8027, at spot 103,28 with factor 10, tree 396
   belongs. The gauge stops at it only when she's 16 feet aside, and it can be taped and counted
   there, as README.md says. But if she misses it, the review pictures only what's in front of it,
   and tells her to "Step aside to look behind wide trunks."
5. **A very long free cruise's tallies don't fit the walking screen.** At 80 by 24, in wood 1 with
   factor 10 and about 11 trees at each point, the list ends in "…" from the 35th point, so the newest
   are the ones hidden. The estimate still uses them all, and the Points page lists them. README.md
   said that no screen is cut short, and now names this exception.
