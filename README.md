# Lemon Into Melon

This is a puzzle for people who like words, played on a web page. The letters of a word ride two
wheels, and each press trades the pair that's passing where they touch. The aim is to spell the
word's anagram in as few swaps as you can. As letters come right, the picture changes with them, so
that a lemon becomes a melon, or a raptor a parrot. There are twelve rounds, from five letters up to
eight, and you can make your own.

## Starting it

You need Stet, and Node 22.15 or later. Run this in the project's folder, and open
http://127.0.0.1:8080.

    stet run --watch

## A first round

Open http://127.0.0.1:8080/?turn=bread&into=beard. BR rides the left wheel, and EAD rides the right.
Unless **Pause** is already lit, press P to stop the wheels. Then press these keys.

| Press | The word is then | The big button says |
|-|-|-|
| R, which puts the wheels at their marks | BREAD | Swap R and E |
| → four times | BREAD | Swap R and A |
| Space | BAERD | Swap A and R |
| → twice | BAERD | Swap A and E |
| Space | BEARD | Next round |

The loaf becomes a beard, and you earn three stars. The page says "BEARD in 2 swaps. That's par, and
it can't be done in fewer!"

The game's main promises are proved. A swap never adds, loses or changes a letter, par really is the
fewest swaps, and a puzzle with no solution is never offered. What the page draws and stores is
only tested. [What is proved](#what-is-proved) and [What is only tested](#what-is-only-tested) have
the details.

## The rules

### Playing

- At each *step* of the wheels, another pair of letters meets. A *lap* ends when both wheels are back
  at their marks. There's no clock, and in ordinary play you may take any number of laps.
- **Swap** trades the two letters that meet. A green letter is in its place, and any other has a tag
  with the letter that belongs there.
- You can pause (P), turn the wheels by hand (← and →), undo (U), restart (R) or ask for a hint (H),
  which marks the pair to swap in blue. The speed is under **How to play**.
- Outside a dialog, Space presses the big button, with or without Shift, and never any other. With
  Ctrl, Alt or Meta it presses none. Enter presses whichever button has the focus. A held key acts
  once, unless it's an arrow. While a dialog is open, the wheels and the game's keys wait.
- Once the word is right, it can't be spoiled, and its stars are saved at once. The wheels then spin
  home by themselves, and you win when both are at their marks.
- *Par* is the fewest swaps that reach the target. Par without a hint earns three stars, up to two
  swaps over earns two, and any other win earns one. A swap that's undone doesn't count, and Restart
  forgets a hint.
- A *round* is a pair of words, on certain wheels and in one mode. The same words on other wheels or in
  the other mode are another round, with its own par, hints, stars and link.
- **Rounds** lists the built-in rounds, which are all open, and are always on their usual wheels.
  Choosing the one that's under way goes back to it as it was.

### Your own words and wheels

- **Your own words** takes two different anagrams of 3 to 8 letters from A to Z, which needn't be in a
  dictionary. Closing the form drops what was typed in it.
- A word's *usual wheels* are its most even split that has a solution, with the smaller on the left if
  it can be. "Letters on the left wheel" chooses others. That many letters from the start of the word
  ride the left wheel, and the rest ride the right. A blank means the usual wheels, and so does the
  usual number.
- Spaces at either end of a word or the number are ignored, whether they're plain, no-break or another
  of Unicode's. A space inside one is refused.
- The number has to be whole and in the digits 0 to 9, so 03 is 3, and +3 is refused. It's refused too
  if it leaves a wheel empty, makes the two the same size, or leaves the target out of reach. That can
  happen with two letters on one wheel and four or six on the other, where half of the pairs never
  meet. A fault in the words is reported first.
- Any round that isn't built in is *homemade*, and isn't listed under **Rounds**. Its picture is an egg
  that becomes a chick, except that a built-in pair on other wheels keeps its own pictures.

### The Lap challenge

The **Lap challenge** switch begins the same words and wheels afresh in the other mode. Restart keeps
the mode and the wheels. Next round, Rounds and Your own words keep the mode.

- The *allowance* is the fewest whole laps in which the target can be spelled, turning only ahead. The
  meeting at the marks belongs to the lap that begins there. Par is the fewest swaps within the
  allowance, and may be more than the ordinary par.
- Each meeting allows one swap. Turn back gives steps back as far as the last swap, or the start. Undo
  returns to the lap and step of its swap, which can then be made again.
- If the last lap ends with the word unspelled, the wheels stop and it's "Out of laps". Swap and Turn
  ahead do nothing, and Turn back or Undo leaves the wheels paused. Restart leaves Pause as it was.
- Asking for a hint pauses the wheels at that step, even if one is already showing, and they stay
  paused until you press Pause. So a hint never goes by itself. In ordinary play, the wheels run on.
- A hint shows the next swap of a finish with the fewest swaps in the steps left, and the soonest if
  several tie. It goes when its meeting has passed, and at any swap, undo or turn back, since steps
  that are given back may allow a better finish.
- If no finish is left, a hint gives the shortest way back to one. That's the fewest swaps to undo, and
  then the fewest steps to turn back, even if one more undo would save presses. It counts down as you
  follow it, and goes when you're there or make a swap. Both kinds of hint cost the third star.
- Stars are on the same scale as in ordinary play. **Rounds** shows those of both modes, and shows a
  round's second picture once it's won in either.

### Links

- Words that you type or open by a link go in the page's address until you choose another round, so you
  can send it to a friend. It looks like `?turn=alert&into=alter&left=3&mode=laps`, with `left` only if
  the wheels aren't the usual ones, and `mode` only in a challenge.
- A link's words and number are read as the form's are. Any other mode, or none, is ordinary.
- If the words or the wheels are refused, a warning says which and why. The whole link is then ignored,
  with its mode. One with no `turn` is ignored without a warning.

### What the browser keeps

The browser keeps your settings, your best stars for each round, and one unfinished round. That's the
last that was begun, or changed by a swap, an undo or a hint, in any tab. Turning the wheels isn't a
change.

- A visit opens the kept round, unless the address has a playable link to another, as it may when a tab
  is reloaded. Then it begins that one. With nothing kept or linked, it starts in ordinary play, at the
  first round with no ordinary stars.
- The kept round comes back with its letters, its swaps, which can still be undone, and whether a hint
  was used, though the hint isn't shown again. With swaps, it's paused where the last one was made, on
  that lap in a challenge. With none, it starts at the marks as usual. If it's homemade, it returns to
  the address.
- Restart or another round replaces it, without asking. Spelling its word clears it, and winning
  another round in another tab doesn't.
- One tab never changes the game showing in another.
- If the browser can't save the round, play goes on with no notice, and a reload brings back whatever
  was last saved.
- Links, stars and kept rounds from before there was a challenge or a choice of wheels are for ordinary
  play, or for the usual wheels.

What's damaged is ignored, and the rest stands.

- A kept round is ignored, and earns nothing, if it makes no sense, has wheels that would be refused,
  breaks the challenge's rules or is already spelled.
- A score is ignored unless it's a whole number from 0 to 3. A round that's saved several times has its
  best. If none can be read, as when the text isn't JSON, that mode starts with no stars.
- A setting that's missing or can't be read takes its usual value, which is Steady or sound on.

### Screens

- The whole game is in view without scrolling on a phone, upright from 320 by 568, or on its side from
  530 by 320. On its side, the tools are under the word, and the picture shrinks before the letters do.
  On a sideways screen that's 528 wide or less, the wheels are under the word, and the page scrolls down.
- On a phone, a warning about a link or a failed save lies over the picture, and covers neither Swap nor
  a tool. While a dialog is open it's at the bottom, as it is on a larger screen.
- A dialog's Close is at the right of its title.
- In a high-contrast theme, light or dark, the switch, the target, the bridge, the marks and the stars
  take the theme's colors. An earned star is solid. The theme's highlight shows that the switch is on,
  that the wheels are paused, and which speed and round are chosen.

## Limits

- The letter keys do nothing on a Russian keyboard layout, where they type other letters. The buttons
  still work.
- The page waits while it searches, with no sign that it's working. In Chromium, eight different letters
  take about a second to set up, and a hint usually less. The slowest are the two arrangements in 40,320
  that need seven laps beside a one-letter wheel, where a way back takes two or three seconds. On a slow
  device that can be many seconds, and it took 22 with the processor slowed six times.
- Stet's pages are experimental, and this one has been tried only in Chromium.

## What is proved

These hold for all words and any sequence of moves. The files are in site/src.

| Swaps and turns | Where |
|-|-|
| A swap never adds, loses or changes a letter. It trades the two that meet, and leaves the other letters and the wheels alone. So a game's letters are always the first word's, moved by just the swaps that were counted. | wheels.stet, game.stet |
| The letters beside the split meet at the marks, and each step brings round the next place outward on each wheel. | wheels.stet |
| A turn moves the wheels one step, ahead or back. A won game's wheels don't move, and a challenge's stop at the end of its allowance and at its last swap. | game.stet |
| Undo takes back just the last swap, and winds the wheels to where it was made. Neither it nor a swap can change a spelled word. | game.stet |
| In a challenge, each swap that counts comes later than the one before, and within the allowance, even after an undo or a reload. A press swaps unless the word is spelled, the meeting is used or the laps have run out. | game.stet |
| A game is won exactly when the target is spelled and both wheels are at their marks. Spinning a spelled word home wins it, by the end of that lap. | game.stet |
| The picture's progress is from -1 to 1, and is higher exactly when more letters are right. It's 0 with as many right as at the start, and 1 just when the word is spelled. | progress.stet |

| Puzzles and par | Where |
|-|-|
| Every puzzle that can be played has a solution on its wheels, and the search comes back empty only if there's none. The usual wheels are the most even split that has one, with the smaller wheel on the left if there's a tie. | search.stet, puzzle.stet |
| Ordinary par is the fewest swaps that reach the target on the puzzle's wheels, over any number of laps, and no win takes fewer. | search.stet, puzzle.stet, game.stet |
| Every puzzle has a challenge on the same wheels, which can be won in its laps and its par. It can't be won in fewer laps, or in those laps with fewer swaps. | finishes.stet, puzzle.stet, game.stet, stars.stet |
| Any two different anagrams of 3 to 8 letters from A to Z are accepted, and nothing else is. A blank number gives the usual wheels. One in digits puts that many on the left, if the wheels then differ in size and have a solution, and any other is refused. A fault in the words comes first, and the reason for a refusal is true. | reading.stet |
| A puzzle's words and number, written out and read back in the same mode, give the same words on the same wheels, with the same par and allowance. | link.stet |

| Hints | Where |
|-|-|
| Until the word is spelled there's always a hint. In ordinary play, its swap leaves the word exactly one swap nearer. | hints.stet, game.stet |
| A challenge's hint is never out of date. It gives the soonest swap that begins a finish with the fewest swaps in the steps left. Only if there's no finish does it give a way back to one, by the fewest undos and then the fewest steps. | hints.stet, game.stet |

| Stars and saving | Where |
|-|-|
| A win earns the stars that are described above. No swap, undo or turn makes up for a hint. | stars.stet, game.stet |
| Stars are saved under a round's title, and only once the word is spelled. That title keeps the better of its old and new stars, and the others are left alone. A win on chosen wheels changes none under a plain title, such as "ocean into canoe". | stars.stet, scores.stet, titles.stet |
| A win goes only to the code that saves its own mode's stars. | saved.stet |
| Leaving out the scores that were found to be damaged loses or lowers no other, and adds none. | scores.stet |
| What's kept of an unfinished game is enough to bring back its words, wheels, par and allowance, its letters, every swap and whether a hint was used. | kept.stet |
| Whatever the browser held, a round that comes back has the mode and wheels that were kept, and isn't spelled. Its wheels stand where the last swap was made, or at the marks if there's none. | game.stet, kept.stet |
| Spelling a word never clears a kept round that's on other wheels or in the other mode. | kept.stet |

It's also proved that `sound.tune` sends nothing to the speaker while the page is muted, and the
compiler checks that nothing else calls the speaker. It checks too that stars are saved only by way of
a swap and `stars.record_win`, and that only `saved.record`, `saved.keep` and the two settings write to
the browser's storage. The built-in pairs are searched during the build, and one with no solution stops
it.

The proofs stop at these places:

- They cover the rules, and not the page that calls them and draws their answers.
- Making a puzzle or its challenge, the searches, finding a hint and spinning home are proved to end
  without a panic, though not how soon. A swap, an undo and a turn can't panic either. The other rules
  are about calls that return.
- Words are judged after Stet's `unicode.trim` and `upper_ascii`, and a number after `unicode.trim`. The
  proof covers which kind of refusal is given, and not the sentence that's shown for it.

## What is only tested

**Keys and buttons.** Each makes its move, and the page then shows the game as it stands, with a
challenge's lap and steps left. play.tests compares that with a plain model, on drawn keys. A held key
acts once, unless it's an arrow. Space presses no button but the big one, which is tried on each button
with every mix of Shift, Ctrl, Alt and Meta.

**Hints.** The blue tiles are the hint's pair, and in a challenge they next meet at the hinted step. A
hint can be followed by its words alone. Tests also cover how long a challenge's hint stays, and when
the wheels pause. hints.tests asks for one at drawn moments of a running game, and sees that nothing
changes until the player's next move.

**Stars and rounds.** The page records each win, stores the two modes' stars apart, and shows them in
the right places. Each pair of words has a title of its own on each of its wheels, and built-in rounds
have plain titles, so a win on chosen wheels never changes a built-in round's stars. A built-in pair on
other wheels has its pictures, and is otherwise shown as homemade. Later rounds have longer words.

**Links and saving.** A link carries its words, wheels and mode, and a visit starts at the right round.
The page saves the round at each change and reads it back, so that a reload loses no swap or hint.
play.tests plays two tabs beside a model of that. A kept round of other words is told apart, so that a
win doesn't clear it and a link doesn't open it. A kept round changes no score, and play goes on when
nothing can be saved. The scores are found in the saved text, and the damaged ones are told from the
rest. One damaged setting never changes the other.

**The drawing and the sound.** The wheels glide the right way, and the tiles have room and can be read
on all wheels. The pair that's swapped is the one drawn in the gate, once the wheels have caught up.
After undos or quick turns that takes up to two seconds, and a press meanwhile swaps the button's pair.
The pictures and the timing are tested too. Tests check which notes go to the speaker, but not how the
browser plays them.

**Screens.** The whole game is in view in both modes with nothing overlapping, on ten screens, four of
them phones on their side. The most uneven wheels are tried on the smallest, where nothing covers a
one-letter wheel's mark when it's home, on either side. On a phone no warning covers Swap or a tool,
and Close is beside its dialog's title. The text, the marks and each state are plain to see with forced
colors on, which test/high_contrast.mjs measures in Chromium's own light and dark themes, and no others.

## Working on it

    stet prove --thorough
    stet test --thorough --scripts    # some of the tests need Chromium, and the script needs Node
    stet test site/src/game.tests     # runs one file's tests, since all of them take ten minutes
    stet release                      # writes the site to site/dist

The code is in site/src, and is best read in this order.

| Files | What they do |
|-|-|
| wheels, search, finishes, puzzle | They define a swap, search for par in each mode, and make a puzzle. |
| game, hints, stars, progress | They make the moves, find the hints, and work out the stars and the picture's progress. |
| reading, refusals, titles, link | They turn text into a puzzle or a refusal, and a puzzle into a title or an address. |
| scores, kept, preferences, salvage, saved | They have the rules for what the browser keeps, and saved.stet stores it. |
| play, commands, keys, app | They hold the page's state, run its buttons and keys, and put its views together. |
| rounds, art/, outline, morph | They list the built-in rounds, and draw and blend their pictures. |

The longer lemmas are in site/src/proofs, and the tests' shared steps are in helpers.tests.
site/layouts.css lists the layouts, and which screens get each.

A new round takes two drawings and a line in rounds.stet. Parts are paired in order, so give the two
like colors, as the face and the cupcake have, or the stages between them turn muddy.

The page uses Stet's look, icons, dialog, toasts, tooltips and shortcuts. It has nothing that the
other ready-made parts would fit. The switch is a button and not the look's checkbox, since Space is
for swapping and Enter doesn't press a checkbox.
