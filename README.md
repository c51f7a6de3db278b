# Lemon Into Melon

A word puzzle. The letters of a word ride two gears, and each press trades the pair that's passing
where they touch. Spell the word's anagram, and you win when both wheels are back at their marks. As
letters come right, the picture changes with them: a lemon into a melon, a raptor into a parrot, a
teardrop into a predator. There are twelve rounds, from five letters up to eight.

## How to play

- Press **Swap**, or Space, when the two letters that you want meet. A green letter is in its place,
  and any other has a tag with the letter that belongs there.
- There's no clock, and you may take any number of laps. Pause (P), turn the wheels by hand (← and
  →), undo (U), restart (R) or ask for a hint (H). The speed is under **How to play**.
- Par without a hint earns three stars, up to two swaps over earns two, and any other win earns one.
  A swap that's undone doesn't count. Your browser keeps your best, and every round is open.
- Once the word is right, the wheels spin home by themselves.
- **Your own words** takes two anagrams of 3 to 8 letters, which needn't be in a dictionary. They go
  in the page's address, so you can send it to a friend.

Outside a dialog, Space always presses the big button. Enter presses whichever has the focus.

## The rules that it keeps

These are proved, for all words and any sequence of moves:

| Rule | Where, in site/src |
|-|-|
| A swap never adds, loses or changes a letter. It trades one from each wheel, and leaves the rest. | wheels.stet |
| The letters in a game are always the first word's, moved by just the swaps that were counted. | game.stet |
| Par is the fewest swaps that reach the target, over any number of laps, and no win takes fewer. | search.stet, puzzle.stet, game.stet |
| Every puzzle that can be played has a solution. | puzzle.stet |
| The search comes back empty only if there's no solution on those wheels. | search.stet |
| A game is won exactly when the target is spelled and both wheels are at their marks. | game.stet |
| Recording a win never lowers the stars of any round. | scores.stet |

Being anagrams isn't always enough for a solution. On wheels of two and four, half of the pairs
never meet, so a word is split as evenly as a solution allows, which may be one and five. The
built-in pairs are searched during the build, and one with no solution stops it.

These are only tested:

- That the search ends, that real anagrams are accepted, and that hints lead along a shortest way.
- The order in which the pairs meet, and that the pair which is swapped is the one drawn in the gate.
- How many stars a win earns, and that later rounds have longer words.
- All that the page shows and does: the pictures, the timing, the keys, saving, links and the layout.

Sound is played in some tests, but nothing checks how it sounds. Stet's pages are experimental, and
this one has been tried only in Chromium.

## Working on it

    stet run --watch                  # serves the page, and needs Node 22.15 or later
    stet prove --thorough
    stet test --thorough --scripts    # some of the tests need Chromium
    stet release                      # writes the site to site/dist

Read wheels, search, puzzle and game first, which are the rules. play.stet has the page's state, and
app.stet puts its views together. The pictures are in art/, and outline.stet and morph.stet blend
them. A new round takes two drawings and a line in rounds.stet.

The page uses Stet's look, icons, dialog, toasts, tooltips and shortcuts. It has nothing that the
other ready-made parts would fit.
