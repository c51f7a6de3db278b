# Reviews

## 2027-01-08, at 7d8e3b6

**No bug found.** I tried the built page, in Chromium only:

- 138 random games of 3 to 8 letters, on random wheels and in both modes, with repeated letters, undos,
  restarts and reloads. After each of 5,615 moves, the letters, par, laps and address agreed with a
  separate solver, as did each hint, way back and saved score.
- Odd links: missing, repeated and badly encoded parts, accents, and signed, huge and non-Latin numbers.
- Two tabs on different wheels, coming back by Back after a win in another tab, running out of laps,
  held keys, keys in a dialog, and double clicks that close one.
- Blocked and full storage, damaged scores and kept rounds, and a kept round of 50,001 swaps.
- The two seven-lap puzzles, which load in under 2 seconds and give a way back in about 2.
- Screens from 320 by 568 up, and phones on their side.

### For the owner to decide

None of these breaks SPEC.md or README.md, but each could hurt a player.

1. **An unfinished round is lost without a question.** Make two swaps in `?turn=ocean&into=canoe`, open
   `?turn=cat&into=act` in another tab, and reload the first. It has no swaps. So opening a friend's link
   is enough. Pressing Lap challenge and pressing it again loses them too.
2. **With storage full, a reload silently goes back to an older game.** In bread into beard, swap once,
   fill the storage, swap again and ask for a hint. There's no notice, and a reload has one swap and has
   forgotten the hint. A win that can't be saved does get a notice.
3. **Scores that are cut short lose every star in that mode.** With
   `{"best":{"lemon into melon":3,"bread into beard":2,"earth` saved, the next win is saved alone. The
   old text is copied to `lemon-into-melon.scores.unread`, which the page never reads.
4. **Some screens hide the controls.** At 568 by 320 and 667 by 375, Pause, Undo and Hint need
   scrolling. At 540 by 400, so do Swap and most of the wheels. At 320 by 568, the warning for
   `?turn=abcdefgh&into=abcdehgf&left=6` covers the six tools and half of Swap until it goes or is closed.

### What's called proved

In a scratch copy I made two slips, and the claims of puzzle.stet, game.stet and kept.stet were all
still proved. The committed code has neither slip.

- Every split of a pair got one title, "ocean into canoe, split 5". A win on chosen wheels would then
  change the built-in round's stars, which the ticket says must never happen.
- A kept round was matched without its target word. A win would then clear another pair's round.

Also, the proof about links never writes or reads a mode, and no claim says which tiles a hint marks.

## 2027-01-08, again, at 084f168

**No bug found.** I looked where the review above didn't, on the release build, in Chromium only:

- Running wheels: 2,880 random moves in 24 games, at all three speeds, with uneven frames, and with pauses
  and dialogs in the middle of a swap. Each press traded the button's pair, which was the one at the gate
  once the wheels had caught up. Every spelled word came home, and a reload gave the same picture.
- Touch, with double taps on Next round and on cards in Rounds that lie over Hint, Restart or the switch.
- Held Enter, Caps Lock, modifier keys, a dialog that has lost the focus, a word that's still being
  composed when the form is sent, and a selection that's dragged out of the form.
- A tab that's frozen in a challenge, Back to an unfinished round, and one round open in two tabs.
- Pictures of all 24 splits at 320 by 568, the widest letters, dark mode and high contrast.
- All twelve rounds in a row by their hints, with the picture after each swap.
- The three-lap puzzles on wheels of three and five. The switch takes about 1.5 seconds, and a way back
  under one.

### For the owner to decide

The four above still stand, since the code hasn't changed. These are new, worst first.

5. **A challenge's hint can cost a star and go before it can be read.** Open
   `?turn=lemon&into=melon&mode=laps`, let the wheels run, and press H just as L and M are parting. The
   hint showed for about a tenth of a second, and the wheels ran on. Turning back and swapping then earned
   two stars. README.md allows it, since a hint goes when its meeting has passed.
6. **Space with Shift held presses the button that has the focus, and can lose the round.** In
   `?turn=earth&into=heart`, click Restart, make two swaps by the keys, and press Shift and Space. The round
   restarts, and a reload doesn't bring it back. README.md says "Space always presses the big button", so
   this is a bug if that's meant to include Shift.
7. **A second tab on the same round overwrites its swaps and its hint.** Open `?turn=earth&into=heart` in
   two tabs. In the first, ask for a hint and swap at steps 0 and 1. In the second, swap at step 0. Reload
   the first, and it has one swap and no hint, so finishing in par earns three stars. README.md allows it,
   since the last change is the one that's kept.
8. **In a dark high-contrast theme, the Lap challenge switch can't be seen.** With `forced-colors: active`
   and a dark scheme, only its label and border are drawn. The target's letters under the word, and the
   marks above the wheels, are dark green on black.
9. **On a slow device, the slowest hint freezes the page with no sign of work.** In
   `?turn=abcdefgh&into=acdefghb&left=1&mode=laps`, swap at steps 0 and 1, run out of laps and press H.
   That took 2.8 seconds here, and 22 with the processor slowed six times. At that speed, setting up
   teardrop into predator and getting its first hint each took under 2.
10. **The letter keys do nothing on a Russian layout.** I tried U, H and R, which type г, р and к there.
