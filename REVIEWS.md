# Reviews

## 2027-01-09, after rounding the marks (9b38e4b)

I found no wrong mark, hold or flag, no lost work and no panic. There's one small bug, in layout.

### What I tried

All of it was on the built page, in Chromium.

- 330 generated shots, carried on 889 times, at all three steps, with pauses, loops, steep eases and
  the set's edges. I compared their places with a model written apart from the code, checked the
  rules on holds, keys and moves too small, and checked that Shoot and a reload agree with the list.
- About 7,700 random drags, keys, clicks, undos and reloads.
- Files that are cut short, doubled, nested, empty or have an odd step, a saved shoot that's cut
  short, full storage, and replacing a shot in the middle of a shoot and getting it back.
- Two tabs, with one taking marks or changing the step under the other's preview.
- The preview in five windows from 320 px wide, and the page size of a PDF on each paper.
- 600 frames, with 2 keys and with 600. No step took more than about a second.

I tried no other browser, no real phone and no printer.

### Bugs

1. **With several pauses of different lengths, the sum of the holds runs over what's beside it.**
   - *Input:* 120 frames, limit 6 and gauge 6, with straight arcs, even spacing and every key 100
     up. The keys are on frames 1 and 11 at 100 across, 15 and 26 at 110, 30 and 42 at 120, 46 and
     59 at 130, 63 and 77 at 140, 81 and 96 at 150, 100 and 116 at 160, and 120 at 170.
   - *Right:* the sheet's heading can be read, since it's where the paper says how many moves are
     flagged, and by what gauge. Play can be pressed.
   - *Seen:* on tall A4, "gauge 6.0 mm" and "14 flagged" are printed on top of each other, and
     neither figure can be read. With an eighth such pause, the line runs off the sheet. In Plan, in
     a window of 1024 by 768, the sum lies across Play, and a click on the upper half of that button
     does nothing. The marks and the list are right.

### For the owner to decide

README.md allows each of these, but they could hurt at the set. The level shot is the ticket's: 13
frames, from (100, 100) to (120, 100).

1. **She can choose 1 mm and still be called tenths, with no notice.** In the level shot at 0.1,
   take two marks, move B to 124, carry on, and then choose 1 mm. Shoot calls 107.4, 111.6, 115.7
   and 119.9, and doesn't offer to carry on, since the open plan's marks were whole already. Should
   a new step bring the offer?
2. **After carrying on, a spreadsheet has other places than Shoot, and doesn't say so.** In the
   level shot at 1, take two marks, move B to 124, and carry on. Chart and Shoot have marks 3 and 4
   at 107.0 and 111.0. The spreadsheet, which is the open plan's, has 108.0 and 112.0. Should it
   follow the Chart's choice, or say whose marks it has?
3. **A move that she can set is flagged, with a size that isn't the one called.** Go from 100 to 110
   in 25 frames, with a gauge of 1 and a step of 1. Shoot calls "1.0 right", and under it says "The
   move to this mark is only 0.8 mm, and the gauge needs 1.0." All 12 moves are flagged, which hides
   the two that really go nowhere. Should flags go by the rounded places alone?
4. **A new step can change the timing, and not just the figures.** With a limit of 3.5, the level
   shot is on twos at 0.1, and its holds are 2, 1, 2, 1, 2, 1, 2, 1, 1 at 1 mm. If she takes two
   marks at 0.1, chooses 1 mm and carries on, the rest is all on ones, and frame 5 is at 105.0.
   That's 1.7 mm from today's 106.7, where the ticket allows half a step, but 107.0 would be a jump
   of 3.7 after a hold. Is it right that the limit wins?
5. **Moving a key only up can shift a mark across.** In the level shot at 1, take two marks, move B
   up to 112, and carry on. Mark 3 is at 106.0 across, where both the old plan and the new one have
   107.0. Should "no gap" be judged for across and up separately?
6. **An added key is off her scale.** In the level shot at 1, add a key on frame 5. That mark goes
   from 107.0 to 106.7, a place that she never gave. Should it stay on the rounded mark?

## 2027-01-09, a second look: editing, touch and paper (e30017c)

I found two bugs: a small drag can throw another stretch of the arc far off, and the list on the
screen cuts off its last column. The code hasn't changed since the review above, so its bug stands.

### What I tried

All of it was on the built page, in Chromium, and nothing but what's listed below went wrong.

- The sheets of 150 generated shots, on all six papers. Each of 9,383 marks was drawn at its place
  in the list, no two numbers overlapped, and the count of marks with no number was right.
- The pages of PDFs, by eye: from dark mode, with large fonts, with a field half typed, and the end
  of a list of 431 marks.
- 368 keys added between others, in loops and steep eases. No frame moved by as much as 0.2 mm.
  *Ease less* on 49 shots, keys added after the last, and bending the arc beside those.
- Touch, as Chromium emulates it: dragging a key, its frame and both kinds of handle, a pinch onto a
  key, and a double tap on Taken as the buttons move. Held keys, and shortcuts under dialogs.
- Killing the browser in a shoot, which lost a mark only when it was at the very instant of Taken.
  Blocked storage, a frozen tab, and the browser's Back after another tab had taken marks.
- Odd numbers in a field and in files, and odd titles as the names of downloads.

I tried no other browser, no real phone, no printer, and not the browser's translation into Czech.

### Bugs

1. **After a key is added at the end, the least drag on the new stretch throws the one before it
   far off.**
   - *Input:* in a window of 1400 by 900, choose *A straight move*, set Frames to 33, show frame 33,
     and add a key there. Drag the middle of the arc from B to C up by 4 pixels, which is 0.5 mm.
   - *Right:* B to C bows up by 0.5 mm. A to B stays straight, or gives about as much to stay smooth
     at B. She didn't touch that stretch, and may be halfway through shooting it.
   - *Seen:* B to C bows by 0.5 mm, but A to B sags and hooks up into B, nearly at a right angle to
     the new stretch. Mark 10 goes from (247.5, 150.0) to (253.0, 136.7), which is 14.4 mm, and
     carrying on offers that hook to a shoot. In the flourish, with 80 frames and a key added on the
     last, a drag of 4 pixels moves frame 58 by 12 to 25 mm. The new stretch's handles are no way
     round it, since they lie under the keys: a drag on B's moves B itself. Undo reverses it, and it
     doesn't happen if *Sharp corner* is ticked first.
2. **On the screen, the list cuts off the tenths of every next move.**
   - *Input:* on a first visit, open Chart in a window of 1920 by 1080, with scroll bars that take
     up room. The list is just as narrow at 1366 and 1024.
   - *Right:* the figures can be read, since there's room for them.
   - *Seen:* the last digit of each *Next move* is cut in half, so 0, 6 and 8 look alike, and the
     flag reads "Too small: 0.5 apar". She has to scroll sideways. The printed list is whole.

### For the owner to decide

In the first three, she has taken two marks of the level shot at 0.1, moved B to 124, and carried
on, so the shoot's marks go on at 107.4, 111.6, 115.7 and 119.9.

1. **Start again erases a finished shoot without asking, even if its marks are nowhere else.** Take
   the rest, and press *Start again*, which is beside Back. Chart now has only the open plan's 108,
   112, 116 and 120. No file or spreadsheet can hold the marks that were shot, and Undo doesn't
   bring them back. Should it ask, and should Save be able to keep a shoot?
2. **After carrying on, a corrected limit or gauge may leave her with warnings that she can't
   mend.** Set the limit to 4. The open plan's marks stay the same, so there's no offer to carry on,
   but all four holds that are left are before jumps of 4.1 or 4.2, and Shoot warns at each. Or
   carry on with a gauge of 5 by mistake, and correct it to 0.5. Plan says "Every move can be set",
   and Shoot still says "the gauge needs 5.0". As with the step above, should these bring the offer?
3. **In Shoot, Undo changes the plan, and leaves the mark taken.** Press Taken by mistake, and then
   Undo. Shoot stays on mark 4, and B goes back to 120, out of sight. Shoot then says that the plan
   has changed, and offers to carry on with the old one. Should Undo be off on that tab?
4. **A slanting move isn't flagged when both of its figures are under the gauge.** Go from
   (100, 100) to (104.8, 104.8) in 13 frames, with a gauge of 1. Plan says "Every move can be set",
   and Shoot calls "0.8 right" and "0.8 up", since that's 1.1 in a straight line. Does her gauge
   read across and up separately?
5. **A key that's added at the end can inherit an overshoot from one that was deleted.** In the
   flourish, delete D and C, and add a key on frame 51. It's at 287.0 across, but the hand goes on
   to 292.4 and comes back, with no flag. Should the new stretch start afresh?
