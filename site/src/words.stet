// Small pieces of English.

// Joins names as a sentence would.
pub fn list(names: [Text]) -> Text {
  last = names.last() else return ""
  if names.size == 1 { last } else { "{names[..names.size - 1].join(", ")} and {last}" }
}

expect list([]) == "" and list(["Ann"]) == "Ann"
expect list(["Ann", "Bo"]) == "Ann and Bo" and list(["Ann", "Bo", "Cy"]) == "Ann, Bo and Cy"

// Names up to three players, and counts any more.
pub fn few(names: [Text]) -> Text {
  if names.size <= 3 { list(names) } else { "{names.size} players" }
}

expect few(["Ann", "Bo", "Cy"]) == "Ann, Bo and Cy"
  and few(["Ann", "Bo", "Cy", "Di"]) == "4 players"

// Spells out a whole number of seconds, and leaves out the units that it has none of.
pub fn duration(time: Duration) -> Text {
  seconds = time.seconds()
  var parts = List<Text>()
  if seconds >= 3600 { parts.push((seconds / 3600).with_noun("hour", "hours")) }
  if seconds % 3600 >= 60 {
    parts.push((seconds % 3600 / 60).with_noun("minute", "minutes"))
  }

  if seconds % 60 > 0 { parts.push((seconds % 60).with_noun("second", "seconds")) }
  parts.join(" ")
}

expect duration(1s) == "1 second" and duration(59s) == "59 seconds" and duration(1m) == "1 minute"
expect duration(61s) == "1 minute 1 second" and duration(2m) == "2 minutes"
expect duration(59m) == "59 minutes" and duration(1h) == "1 hour" and duration(24h) == "24 hours"
