// The refusals that tests in several files expect. They're spelled out apart from the program's
// own, so that a change to its wording is noticed.

pub fn repeated_move(earlier: Str) -> Text {
  "this move has the same kind, time and places as {earlier}; "
    + "put one move's measurements on one line, or else give each move its own time"
}

pub fn tie(earlier: Str, source: Str, place: Str) -> Text {
  "this and {earlier} are in {source}, and both name {place} at the same time; "
    + "give each record its own time, with seconds if need be"
}

pub fn two_loaders(first: Str, second: Str) -> Text {
  "this move has counts by both {first} and {second}; give each loader's part its own line and time"
}

pub fn missing_unit(word: Str) -> Text {
  "the unit is missing from the first number in `{word}`; "
    + "a tolerance in pounds needs a t or lb before it too, as in 8.9t±40lb"
}
