# Reviews

## 2027-01-09, after rounding the marks (9b38e4b)

I found no wrong mark, hold or flag, no lost work and no panic. There's one small bug, in layout.

### What I tried

All of it was on the built page, in Chromium.

- 330 generated shots, carried on 889 times, at all three steps, with pauses, loops, steep eases and
  the set's edges. I compared their places with a model written apart from the code, checked the
  rules on holds, keys and moves too small, and checked that Shoot and a reload agree with the list.
- About 7,700 random drags, keys, clicks, undos and reloads.
- Files that are cut short, doubled, nested, empty or have an odd step, a saved shoot that's cut
  short, full storage, and replacing a shot in the middle of a shoot and getting it back.
- Two tabs, with one taking marks or changing the step under the other's preview.
- The preview in five windows from 320 px wide, and the page size of a PDF on each paper.
- 600 frames, with 2 keys and with 600. No step took more than about a second.

I tried no other browser, no real phone and no printer.

### Bugs

1. **With several pauses of different lengths, the sum of the holds runs over what's beside it.**
   - *Input:* 120 frames, limit 6 and gauge 6, with straight arcs, even spacing and every key 100
     up. The keys are on frames 1 and 11 at 100 across, 15 and 26 at 110, 30 and 42 at 120, 46 and
     59 at 130, 63 and 77 at 140, 81 and 96 at 150, 100 and 116 at 160, and 120 at 170.
   - *Right:* the sheet's heading can be read, since it's where the paper says how many moves are
     flagged, and by what gauge. Play can be pressed.
   - *Seen:* on tall A4, "gauge 6.0 mm" and "14 flagged" are printed on top of each other, and
     neither figure can be read. With an eighth such pause, the line runs off the sheet. In Plan, in
     a window of 1024 by 768, the sum lies across Play, and a click on the upper half of that button
     does nothing. The marks and the list are right.

### For the owner to decide

README.md allows each of these, but they could hurt at the set. The level shot is the ticket's: 13
frames, from (100, 100) to (120, 100).

1. **She can choose 1 mm and still be called tenths, with no notice.** In the level shot at 0.1,
   take two marks, move B to 124, carry on, and then choose 1 mm. Shoot calls 107.4, 111.6, 115.7
   and 119.9, and doesn't offer to carry on, since the open plan's marks were whole already. Should
   a new step bring the offer?
2. **After carrying on, a spreadsheet has other places than Shoot, and doesn't say so.** In the
   level shot at 1, take two marks, move B to 124, and carry on. Chart and Shoot have marks 3 and 4
   at 107.0 and 111.0. The spreadsheet, which is the open plan's, has 108.0 and 112.0. Should it
   follow the Chart's choice, or say whose marks it has?
3. **A move that she can set is flagged, with a size that isn't the one called.** Go from 100 to 110
   in 25 frames, with a gauge of 1 and a step of 1. Shoot calls "1.0 right", and under it says "The
   move to this mark is only 0.8 mm, and the gauge needs 1.0." All 12 moves are flagged, which hides
   the two that really go nowhere. Should flags go by the rounded places alone?
4. **A new step can change the timing, and not just the figures.** With a limit of 3.5, the level
   shot is on twos at 0.1, and its holds are 2, 1, 2, 1, 2, 1, 2, 1, 1 at 1 mm. If she takes two
   marks at 0.1, chooses 1 mm and carries on, the rest is all on ones, and frame 5 is at 105.0.
   That's 1.7 mm from today's 106.7, where the ticket allows half a step, but 107.0 would be a jump
   of 3.7 after a hold. Is it right that the limit wins?
5. **Moving a key only up can shift a mark across.** In the level shot at 1, take two marks, move B
   up to 112, and carry on. Mark 3 is at 106.0 across, where both the old plan and the new one have
   107.0. Should "no gap" be judged for across and up separately?
6. **An added key is off her scale.** In the level shot at 1, add a key on frame 5. That mark goes
   from 107.0 to 106.7, a place that she never gave. Should it stay on the rounded mark?
