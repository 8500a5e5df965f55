// Helpers that set a game up for a scene, and play it by calling the server as the page would.
import ../share/terms { Label, Setup }

pub const things: List<Label> = [
  "teapot", "umbrella", "banana", "ladder", "candle", "sock", "guitar", "cactus", "key", "bicycle",
  "toothbrush", "book", "hammer", "egg", "balloon", "chair", "scissors", "soap", "kite", "bucket",
]

pub fn usual_setup() -> Setup {
  Setup { title: "Friday night", pace: :together, labels: things }
}
