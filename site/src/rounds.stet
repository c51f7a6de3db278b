// The built-in anagrams. They're searched as the page is built, so a pair with no solution would
// stop the build.
import ./art/any_words { chick, egg }
import ./art/eight_letters { cupcake, shark, teardrop, worried_face }
import ./art/five_letters { beard, bread, canoe, earth, heart, lemon, melon, ocean }
import ./art/seven_letters {
  jolly_roger, party, plaster, present, serpent, stapler, terrain, trainer,
}
import ./art/six_letters { lifebuoy, padlock, parrot, raptor }
import ./drawing { Drawing }
import ./puzzle { Puzzle }
import ./scores { Scores }

pub data Round { puzzle: Puzzle, before: Drawing, after: Drawing }

pub const built_in: List<Round> = [
  round("lemon", lemon, "melon", melon),
  round("bread", bread, "beard", beard),
  round("earth", earth, "heart", heart),
  round("ocean", ocean, "canoe", canoe),
  round("rescue", lifebuoy, "secure", padlock),
  round("raptor", raptor, "parrot", parrot),
  round("plaster", plaster, "stapler", stapler),
  round("pirates", jolly_roger, "parties", party),
  round("present", present, "serpent", serpent),
  round("terrain", terrain, "trainer", trainer),
  round("stressed", worried_face, "desserts", cupcake),
  round("teardrop", teardrop, "predator", shark),
]

fn round(start: Str, before: Drawing, target: Str, after: Drawing) -> Round {
  Round { puzzle: Puzzle.between(start, target), before, after }
}

// A round for any two words, which has its own drawings if it happens to be built in.
pub fn Round.between(start: Str, target: Str) -> Round {
  made = round(start, egg, target, chick)
  if made.position() is some(position) { built_in[position] } else { made }
}

pub fn Round.position(self) -> Int? { built_in.find_where(other => other.puzzle == @puzzle) }

pub fn Round.next(self) -> Round? { built_in.get((try @position()) + 1) }

// A visit picks up at the first round that hasn't been won.
pub fn first_to_play(so_far: Scores) -> Round {
  built_in.first_where(it => so_far.stars(it.puzzle) == 0) else built_in[0]
}
