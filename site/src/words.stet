// Small pieces of English.

// Joins names as a sentence would.
pub fn list(names: [Text]) -> Text {
  last = names.last() else return ""
  if names.size == 1 { last } else { "{names[..names.size - 1].join(", ")} and {last}" }
}

expect list([]) == "" and list(["Ann"]) == "Ann"
expect list(["Ann", "Bo"]) == "Ann and Bo" and list(["Ann", "Bo", "Cy"]) == "Ann, Bo and Cy"

// Names up to three players, and counts any more.
pub fn few(names: [Text]) -> Text {
  if names.size <= 3 { list(names) } else { "{names.size} players" }
}

expect few(["Ann", "Bo", "Cy"]) == "Ann, Bo and Cy"
  and few(["Ann", "Bo", "Cy", "Di"]) == "4 players"
