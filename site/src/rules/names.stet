// The instructions go by names, so two things of a kind mustn't have names that read the same.
import unicode

fn key(name: Str) -> Text { unicode.name_key(unicode.words(name).join(" ")) }

pub fn is_missing(name: Str) -> Bool { key(name).is_empty() }

pub fn is_taken(name: Str, taken: [Text]) -> Bool { taken.map(other => key(other)).has(key(name)) }

// If a name is taken, this adds a number to it, or changes the number that it ends with.
pub fn numbered(wanted: Str, taken: [Text]) -> Text {
  (before, last_word) = wanted.trim().cut_last(' ')
  stem = if last_word?.to_int() is none { wanted } else { before }
  keys = Set.of(taken.map(other => key(other)))
  var name: Text = wanted, number = 1
  while keys.has(key(name)) {
    number += 1
    name = "{stem.trim()} {number}"
  }

  name
}

// Fills in each name that's missing, and numbers each that repeats an earlier one.
pub fn told_apart(take given: List<Text>) -> List<Text> {
  var names = given
  for at in 0..names.size {
    if is_missing(names[at]) { names[at] = "Unnamed" }
    if is_taken(names[at], names[..at]) { names[at] = numbered(names[at], names) }
  }

  names
}

expect numbered("HDMI in", ["HDMI in"]) == "HDMI in 2"
expect numbered("HDMI 1", ["HDMI 1", "HDMI 2"]) == "HDMI 3"
expect told_apart(["In", "in", "In 2", ""]) == ["In", "in 3", "In 2", "Unnamed"]
