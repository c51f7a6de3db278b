# Reviews

## 2027-01-08, at 7d8e3b6

**No bug found.** I tried the built page, in Chromium only:

- 138 random games of 3 to 8 letters, on random wheels and in both modes, with repeated letters, undos,
  restarts and reloads. After each of 5,615 moves, the letters, par, laps and address agreed with a
  separate solver, as did each hint, way back and saved score.
- Odd links: missing, repeated and badly encoded parts, accents, and signed, huge and non-Latin numbers.
- Two tabs on different wheels, coming back by Back after a win in another tab, running out of laps,
  held keys, keys in a dialog, and double clicks that close one.
- Blocked and full storage, damaged scores and kept rounds, and a kept round of 50,001 swaps.
- The two seven-lap puzzles, which load in under 2 seconds and give a way back in about 2.
- Screens from 320 by 568 up, and phones on their side.

### For the owner to decide

None of these breaks SPEC.md or README.md, but each could hurt a player.

1. **An unfinished round is lost without a question.** Make two swaps in `?turn=ocean&into=canoe`, open
   `?turn=cat&into=act` in another tab, and reload the first. It has no swaps. So opening a friend's link
   is enough. Pressing Lap challenge and pressing it again loses them too.
2. **With storage full, a reload silently goes back to an older game.** In bread into beard, swap once,
   fill the storage, swap again and ask for a hint. There's no notice, and a reload has one swap and has
   forgotten the hint. A win that can't be saved does get a notice.
3. **Scores that are cut short lose every star in that mode.** With
   `{"best":{"lemon into melon":3,"bread into beard":2,"earth` saved, the next win is saved alone. The
   old text is copied to `lemon-into-melon.scores.unread`, which the page never reads.
4. **Some screens hide the controls.** At 568 by 320 and 667 by 375, Pause, Undo and Hint need
   scrolling. At 540 by 400, so do Swap and most of the wheels. At 320 by 568, the warning for
   `?turn=abcdefgh&into=abcdehgf&left=6` covers the six tools and half of Swap until it goes or is closed.

### What's called proved

In a scratch copy I made two slips, and the claims of puzzle.stet, game.stet and kept.stet were all
still proved. The committed code has neither slip.

- Every split of a pair got one title, "ocean into canoe, split 5". A win on chosen wheels would then
  change the built-in round's stars, which the ticket says must never happen.
- A kept round was matched without its target word. A win would then clear another pair's round.

Also, the proof about links never writes or reads a mode, and no claim says which tiles a hint marks.
