# Lemon Into Melon

A word puzzle. The letters of a word ride two gears, and each press trades the pair that's passing
where they touch. Spell the word's anagram, and you win when both wheels are back at their marks. As
letters come right, the picture changes with them: a lemon into a melon, a raptor into a parrot, a
teardrop into a predator. There are twelve rounds, from five letters up to eight.

## How to play

- Press **Swap**, or Space, when the two letters that you want meet. A green letter is in its place,
  and any other has a tag with the letter that belongs there.
- There's no clock, and in ordinary play you may take any number of laps. Pause (P), turn the wheels
  by hand (← and →), undo (U), restart (R) or ask for a hint (H). The speed is under **How to play**.
- Par without a hint earns three stars, up to two swaps over earns two, and any other win earns one.
  A swap that's undone doesn't count, and Restart forgets a hint. Every round is open.
- Once the word is right, it can't be spoiled, and its stars are saved at once. The wheels then spin
  home by themselves.
- **Your own words** takes two anagrams of 3 to 8 letters, which needn't be in a dictionary. They go
  in the page's address until you choose another round, so you can send it to a friend. Homemade
  rounds aren't listed under **Rounds**, and closing the form drops what was typed in it.
- A space at either end of a typed or linked word is ignored, whether it's plain, no-break or another
  of Unicode's. Inside a word it's refused.

Outside a dialog, Space presses the big button, with or without Shift, and never any other. With Ctrl,
Alt or Meta it presses none. Enter presses whichever has the focus.

## Screens

- The whole game is in view without scrolling on a phone, upright from 320 by 568, or on its side from
  530 by 320. On its side, the tools are under the word, and the picture shrinks before the letters do.
- On a phone, a warning about a link or a failed save lies over the picture, and covers neither Swap nor
  a tool. While a dialog is open it's at the bottom, as it is on a larger screen.
- A dialog's Close is at the right of its title.
- In a high-contrast theme, light or dark, the switch, the target, the bridge, the marks and the stars
  take the theme's colors. An earned star is solid. The theme's highlight shows that the switch is on,
  that the wheels are paused, and which speed and round are chosen.

## Choosing the wheels

A word's usual wheels are its most even split that has a solution, with the smaller on the left if it
can be. In **Your own words**, "Letters on the left wheel" chooses others. That many letters from the
start of the word ride the left wheel, and the rest ride the right. Empty, or just spaces, means the
usual wheels, and so does the usual number.

- It takes a whole number in the digits 0 to 9, with spaces at either end ignored as a word's are. So
  03 is 3, and +3 is refused. A number that leaves a wheel empty or makes the two the same size is
  refused too. A fault in the words is reported first.
- Wheels on which the target can't be reached are refused, since a puzzle with no solution is never
  offered. That can happen with two letters on one wheel and four or six on the other.
- Par, hints and the challenge go by the chosen wheels. Restart, the switch and the kept round keep
  them. A round from **Rounds** is always on its usual wheels.
- The address has `&left=3` after the words and before any mode, unless the wheels are the usual ones.
  A link's number is read like the field's. If it's refused, there's a warning about the wheels, and
  the link counts as one with no playable words.
- The same words on other wheels are another round, for links, stars and clearing the kept one. A
  built-in pair on other wheels keeps its pictures, but is otherwise homemade.
- Links, stars and a kept round from before there was a choice are for the usual wheels.

## The Lap challenge

The **Lap challenge** switch begins the same words and wheels afresh in the other mode. Restart, Next
round, Rounds and Your own words keep the mode.

- The allowance is the fewest whole laps in which the target can be spelled on the round's
  wheels, turning only ahead. The meeting at the marks belongs to the lap that begins there. Par is the
  fewest swaps within the allowance, and may be more than the ordinary par.
- Each meeting allows one swap. Turn back gives steps back as far as the last swap, or the start. Undo
  returns to the lap and step of its swap, which can then be made again.
- If the last lap ends with the word unspelled, the wheels stop and it's "Out of laps". Swap and Turn
  ahead do nothing, and Turn back or Undo leaves the wheels paused. Restart leaves Pause as it was.
- Asking for a hint pauses the wheels at that step, even if one is already showing, and they stay
  paused until you press Pause. So a hint never goes by itself. In ordinary play, the wheels run on.
- A hint shows the next swap of a finish with the fewest swaps in the steps left, and the soonest if
  several tie. It goes when its meeting has passed, and at any swap, undo or turn back, since steps
  that are given back may allow a better finish.
- If no finish is left, a hint gives the shortest way back to one. That's the fewest swaps to undo, and
  then the fewest steps to turn back, even if one more undo would save presses. It counts down as you
  follow it, and goes when you're there or make a swap. Both kinds cost the third star.
- Stars are on the same scale, against the challenge's par, and are saved apart. **Rounds** shows both
  kinds, and a round's second picture once it's won in either mode.
- Where a challenge's words are in the address, `&mode=laps` follows them. A link with any other mode,
  or none, is ordinary. Without playable words, the mode is ignored.

## What the browser keeps

It keeps your settings, your best stars for each round in each mode, and one unfinished round. That's
the last that was begun, or changed by a swap, an undo or a hint, in any tab. Turning the wheels isn't a
change. The same words in the other mode, or on other wheels, are another round.

- It comes back in its mode and on its wheels, with its letters, its swaps, which can still be undone,
  and whether a hint was used, though the hint isn't shown again. With swaps, it's paused where the last
  one was made, on that lap in a challenge. With none, it starts at the marks as usual.
- A link to the same round opens it, as does an address with no playable words. Homemade words, which
  are any that aren't a built-in round, then return to the address.
- A link to another round begins that one, and so does reloading a tab that has one in its address.
- Restart or another round replaces it, without asking. Spelling its word clears it, and winning
  another round in another tab doesn't.
- With nothing kept or linked, a visit starts in ordinary play, at the first round with no ordinary
  stars.
- A kept round that makes no sense, has wheels that would be refused, breaks the challenge's rules or is
  already spelled is ignored, and earns nothing.
- One tab never changes the game showing in another. If the browser can't save the round, play goes on
  with no notice.

A saved score that isn't a whole number from 0 to 3 is ignored, and the others stand. If nothing can
be read at all, as when the text isn't JSON, that mode starts with no stars. Stars and a round that
were saved before there was a challenge are ordinary ones.

A setting that's damaged or missing takes its usual value, which is Steady or sound on, and the other
stands. If nothing can be read, both take their usual values.

## The rules that it keeps

These are proved, for all words and any sequence of moves:

| Rule | Where, in site/src |
|-|-|
| A swap never adds, loses or changes a letter. It trades the two that meet, and leaves the other letters and the wheels alone. | wheels.stet, game.stet |
| The letters beside the split meet at the marks, and each step brings round the next place outward on each wheel. | wheels.stet |
| A turn moves the wheels one step, ahead or back. A won game's wheels don't move, and a challenge's stop at the end of its allowance and at its last swap. | game.stet |
| Undo takes back just the last swap, and winds the wheels to where it was made. Neither it nor a swap can change a spelled word. | game.stet |
| The letters in a game are always the first word's, moved by just the swaps that were counted. | game.stet |
| A game is won exactly when the target is spelled and both wheels are at their marks. Spinning a spelled word home wins it, by the end of that lap. | game.stet |
| Ordinary par is the fewest swaps that reach the target on the puzzle's wheels, over any number of laps, and no win takes fewer. | search.stet, puzzle.stet, game.stet |
| Every puzzle has a challenge on the same wheels, which can be won in its laps and its par. It can't be won in fewer laps, or in those laps with fewer swaps. | finishes.stet, puzzle.stet, game.stet |
| In a challenge, each swap that counts comes later than the one before, and within the allowance, even after an undo or a reload. A press swaps unless the word is spelled, the meeting is used or the laps have run out. | game.stet |
| Every puzzle that can be played has a solution on its wheels. Its usual wheels are the most even split that has one, with the smaller wheel on the left if there's a tie. | puzzle.stet |
| Any two different anagrams of 3 to 8 letters from A to Z are accepted, and nothing else is. The reason for a refusal is true. | puzzle.stet |
| Leaving "Letters on the left wheel" blank gives the usual wheels. A number in digits puts that many on the left, if the wheels then differ in size and have a solution. Anything else is refused. A fault in the words comes first, and the reason for a refusal is true. | puzzle.stet |
| A puzzle's words and number, written out and read back in the same mode, give the same words on the same wheels, with the same par and allowance. Carrying all three in a link is only tested. | puzzle.stet |
| The search comes back empty only if there's no solution on those wheels. | search.stet |
| Until the word is spelled there's always a hint. In ordinary play, its swap leaves the word exactly one swap nearer. | game.stet |
| A challenge's hint is never out of date. It gives the soonest swap that begins a finish with the fewest swaps in the steps left. Only if there's no finish does it give a way back to one, by the fewest undos and then the fewest steps. | hints.stet, game.stet |
| The picture's progress is from -1 to 1, and is higher exactly when more letters are right. It's 0 with as many right as at the start, and 1 just when the word is spelled. | game.stet |
| A win earns the stars that are described above. No swap, undo or turn makes up for a hint. | game.stet |
| Stars are saved under a round's title, such as "ocean into canoe", and only once the word is spelled. That title keeps the better of its old and new stars, and the others are left alone. | game.stet, scores.stet |
| A win on chosen wheels never changes a built-in round's stars. The proved part is that it changes none under a plain title, such as "ocean into canoe". That built-in rounds have plain titles is only tested. | puzzle.stet, game.stet |
| A win goes only to the code that saves its own mode's stars. That the two modes are stored apart is only tested. | saved.stet |
| Whatever the browser held, a round that comes back has the mode and wheels that were kept, and isn't spelled. Its letters are the first word's, moved by just its swaps. Its wheels stand where the last swap was made, or at the marks if there's none. | game.stet, kept.stet |
| What's kept of an unfinished game is enough to bring back its words, wheels, par and allowance, its letters, every swap and whether a hint was used. | kept.stet |
| Spelling a word never clears a kept round that's on other wheels or in the other mode. | kept.stet |
| Leaving out the scores that were found to be damaged loses or lowers no other, and adds none. | scores.stet |

Being anagrams isn't enough for a solution on every pair of wheels. On two and four, or four and
two, half of the pairs never meet, so six letters may be split one and five. The built-in pairs are
searched during the build, and one with no solution stops it.

Where the proofs stop:

- They cover the rules' files, and not the page that calls them and draws their answers.
- Making a puzzle or its challenge, the searches, finding a hint and spinning home are proved to end
  without a panic, though not how soon. A swap, an undo and a turn can't panic either. The other rules are about calls
  that return.
- Words are judged after Stet's `unicode.trim` and `upper_ascii`, and a number after `unicode.trim`. The
  proof covers which kind of refusal is given, and not the sentence that's shown for it.

The compiler checks that no handler or task calls `saved.record`, which saves stars, except by way of
a swap, or `Scores.record` except by way of `Game.record_win`. It also checks that only `saved.record`,
`saved.keep` and the two settings write to the browser's storage.

It's proved that `sound.tune` sends nothing to the speaker while the page is muted, and the compiler
checks that nothing else calls the speaker.

Besides the parts that the table names, these are only tested:

- That each key and button makes its move, and that the page shows the game as it stands, with a
  challenge's lap and steps left. play.tests compares it with a plain model, on drawn keys.
- That Space presses no button but the big one. It's tried on each, with every mix of Shift, Ctrl, Alt
  and Meta.
- That each mode's stars are shown in the right places.
- That the blue tiles are the hint's pair, and in a challenge next meet at the hinted step. Also how
  long a challenge's hint stays, and when the wheels pause. hints.tests asks for one at drawn moments
  of a running game, and sees that nothing changes until the player's next move.
- That the page records each win, and which round a visit starts at.
- That each pair of words, and each split of it, has a title of its own, and so its own stars.
- That a kept round of other words is told apart, so that a win doesn't clear it and a link doesn't
  open it.
- That the page saves the round at each change and reads it back, so that a reload loses no swap or
  hint. play.tests plays two tabs beside a model of that.
- That a built-in pair on other wheels has its pictures, and is otherwise shown as homemade.
- Finding the scores in the saved text, and telling which are damaged.
- That one damaged setting never changes the other.
- That a kept round changes no score, and that play goes on when nothing can be saved.
- That the pair which is swapped is the one drawn in the gate, once the wheels have caught up. After
  undos or quick turns that takes up to two seconds, and a press meanwhile swaps the button's pair.
- That the wheels glide the right way, and that the tiles have room and can be read on every split.
- That a hint can be followed by its words alone, and that a held key acts once, unless it's an arrow.
- That later rounds have longer words.
- That the whole game is in view in both modes with nothing overlapping, on ten screens, four of them
  phones on their side, and that nothing covers a one-letter wheel's mark when it's home, on either
  side. The most uneven wheels are tried on the smallest of those screens.
- That on a phone no warning covers Swap or a tool, and Close is beside its dialog's title.
- That the text, the marks and each state are plain to see with forced colors on. test/high_contrast.mjs
  measures that in Chromium's own light and dark themes, and in no others.
- The rest of what the page shows and does: the pictures, the timing, links and the layout.

The page waits while it searches. In Chromium, eight different letters take up to a second to set up, in
either mode, and a hint usually less. The slowest are the two arrangements in 40,320 that need seven
laps beside a one-letter wheel, where a way back takes about two seconds.

Tests check which notes go to the speaker, but not how the browser plays them. Stet's pages are
experimental, and this one has been tried only in Chromium.

## Working on it

    stet run --watch                  # serves the page, and needs Node 22.15 or later
    stet prove --thorough
    stet test --thorough --scripts    # some of the tests need Chromium, and the script needs Node
    stet release                      # writes the site to site/dist

Read wheels, search, puzzle and game first, which are the rules. finishes.stet is the challenge's
search, and hints.stet says when its hints are true. The longer lemmas are in proofs/. scores.stet,
kept.stet and preferences.stet have the rules for what saved.stet stores. play.stet has the page's
state, and app.stet puts its views together. The pictures are in art/, and outline.stet and morph.stet
blend them. A new round takes two drawings and a line in rounds.stet. Parts are paired in order, so give
the two like colors, as the face and the cupcake have, or the stages between them turn muddy.

The page uses Stet's look, icons, dialog, toasts, tooltips and shortcuts. It has nothing that the
other ready-made parts would fit. The switch is a button and not the look's checkbox, since Space is
for swapping and Enter doesn't press a checkbox.
