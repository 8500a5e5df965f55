// One glass bead. Its color comes from its place in the tray.
import ./things

pub view Glass(place: Int, label: Str, ...span) {
  // Steps of the golden angle keep neighbors far apart in hue.
  <span
    class="glass"
    aria-hidden="true"
    style.background-color="oklch(0.8 0.11 {place * 137 % 360})"
    ...
  >
    {things.picture_of(label) else initial(label)}
  </span>
}

fn initial(label: Str) -> Text {
  for letter in label.trim().chars { return "{letter}" }
  ""
}
