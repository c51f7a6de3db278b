// Reads saved JSON of which a part may be damaged.
import json { Json }

// If the text isn't a whole T, `salvage` makes what it can of it. This is none if it isn't JSON.
pub fn read_or_salvage<T: Json + Owned>(text: Str, salvage: fn(json.Node) -> T?) -> T? {
  // Reading it as a T first is what lets Stet check later changes to that saved type.
  if json.try_decode<T>(text) is some(intact) { return intact }

  // A repeated name or a very deep value mustn't spoil what's beside it.
  options = json.Options { allow_duplicates: true, keep_deeper_raw: true }
  saved = json.parse_with(text, options) catch _ { return none }
  salvage(saved.root())
}
