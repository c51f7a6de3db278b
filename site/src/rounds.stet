// The built-in anagrams. They're searched as the page is built, so a pair with no solution would
// stop the build.
import ./art/any_words { chick, egg }
import ./art/eight_letters { cupcake, shark, teardrop, worried_face }
import ./art/five_letters { beard, bread, canoe, earth, heart, lemon, melon, ocean }
import ./art/seven_letters {
  jolly_roger, party, plaster, present, serpent, stapler, terrain, trainer,
}
import ./art/six_letters { lifebuoy, padlock, parrot, raptor }
import ./drawing { Drawing }
import ./puzzle { Puzzle }
import ./reading { read_words }
import ./scores { Scores }
import ./titles { title_of, usual_title_of }

// This holds words and not a Puzzle, since the prover can't show a Puzzle's claims of a constant.
pub data Round {
  start: Text,
  target: Text,
  title: Text,
  par: Int,
  allowance: Int,
  before: Drawing,
  after: Drawing,
}

pub const built_in: List<Round> = [
  round("lemon", lemon, "melon", melon),
  round("bread", bread, "beard", beard),
  round("earth", earth, "heart", heart),
  round("ocean", ocean, "canoe", canoe),
  round("rescue", lifebuoy, "secure", padlock),
  round("raptor", raptor, "parrot", parrot),
  round("plaster", plaster, "stapler", stapler),
  round("pirates", jolly_roger, "parties", party),
  round("present", present, "serpent", serpent),
  round("terrain", terrain, "trainer", trainer),
  round("stressed", worried_face, "desserts", cupcake),
  round("teardrop", teardrop, "predator", shark),
]

fn round(start: Str, before: Drawing, target: Str, after: Drawing) -> Round {
  solved = read_words(start, target)
  allowance = solved.in_mode(:laps).allowance() else panic("a challenge has an allowance")
  Round { start, target, title: title_of(solved), par: solved.par(), allowance, before, after }
}

pub fn Round.puzzle(self) -> Puzzle {
  read_words(@start, @target) catch _ { panic("these words were solved in the build") }
}

// This is none for a player's own words, and for a built-in pair on other wheels.
pub fn position_of(played: Puzzle) -> Int? {
  built_in.find_where(it => it.title == title_of(played))
}

// A built-in pair has its pictures on any wheels.
pub fn drawings_for(played: Puzzle) -> (Drawing, Drawing) {
  found = built_in.first_where(it => it.title == usual_title_of(played)) else return (egg, chick)
  (found.before, found.after)
}

// A visit picks up at the first round that hasn't been won.
pub fn first_to_play(so_far: Scores) -> Round {
  built_in.first_where(it => so_far.stars(it.title) == 0) else built_in[0]
}
