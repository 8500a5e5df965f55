// A game as it's saved. Its players may know everything that's in it.
import ../share/terms { Label, Title, tray_size }

pub data Game { title: Title, host: Text, labels: List<Label>, players: List<Text> }
  where labels.size == tray_size
