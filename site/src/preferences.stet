import json { Json }
import ./salvage { read_or_salvage }

pub table Pace | label: Str | seconds_a_step: F64 {
  gentle       | "Gentle"   | 2.2
  steady       | "Steady"   | 1.4
  brisk        | "Brisk"    | 0.8
}

Pace is Json

pub data Preferences { pace: Pace = :steady, has_sound: Bool = true }
Preferences is Json

// A setting that's damaged or missing takes its usual value. This is none if nothing can be read.
pub fn read_preferences(text: Str) -> Preferences? { read_or_salvage(text, valid_settings) }

fn valid_settings(saved: json.Node) -> Preferences? {
  usual = Preferences {}

  Preferences {
    pace: Pace.all.first_where(it => saved.at("pace").as_text() == it.name) else usual.pace,
    has_sound: saved.at("has_sound").as_bool() else usual.has_sound,
  }
}
