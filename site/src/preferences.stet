import json { Json }

pub table Pace | label: Str | seconds_a_step: F64 {
  gentle       | "Gentle"   | 2.2
  steady       | "Steady"   | 1.4
  brisk        | "Brisk"    | 0.8
}

Pace is Json

pub data Preferences { pace: Pace = :steady, has_sound: Bool = true }
Preferences is Json
