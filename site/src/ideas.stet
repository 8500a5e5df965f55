// Sieves for a writer who's stuck. A good one leaves room to argue.

const ideas: List<Text> = [
  "things you could take on a train",
  "things that would survive a night in the rain",
  "things you could hide under a hat",
  "things a toddler would try to eat",
  "things that would make a decent birthday present",
  "things your great-grandmother would recognize",
  "things that float",
  "things you'd be glad of on a desert island",
  "things you could lift with one hand",
  "things that cost less than lunch",
  "things that make a noise",
  "things you could draw in ten seconds",
  "things that would still be here in ten years",
  "things you'd lend to a stranger",
  "things a pirate would have a use for",
  "things that wouldn't hurt if they fell on your foot",
  "things you've touched this month",
  "things that could stop a door from closing",
  "things you'd miss if they were banned",
  "things that would make a good name for a band",
  "things you could get through airport security",
  "things that have a smell",
  "things that belong in a fairy tale",
  "things you could sell at a flea market",
  "things that are better shared",
  "things you could juggle, at a push",
  "things a wizard could make menacing",
  "things you wouldn't mind finding in your bed",
  "things that come in more than one color",
  "things that could be a clue in a murder mystery",
]

// Returns an idea at random, but not the one that's already in the field.
pub fn other_than(current: Str) -> Text {
  others = ideas.filter(idea => idea != current)
  others[Random.below(others.size)]
}
