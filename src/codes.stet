// An invitation's code, such as KXTB-MRFD, which is short enough to read out across a room.
import ./state { State }

// With no vowels or digits, a code spells no word and has nothing to mistake for something else.
const letters = "BCDFGHJKLMNPQRSTVWXZ"

pub fn unused(db: State) -> Text {
  loop {
    code = "{four_letters()}-{four_letters()}"
    if db.games.find(it => it.code, code) is none { return code }
  }
}

fn four_letters() -> Text {
  List.filled_by(4, _ => "{Char(letters[Random.below(letters.size)])}").join("")
}

// Writes a code as it's saved, whatever case, spaces or hyphens it was typed with.
pub fn tidy(typed: Str) -> Text {
  bare = typed.upper_ascii().replace("-", "").replace(" ", "")
  head = bare.first_bytes(4)
  "{head}-{bare[head.size..]}"
}

expect tidy(each("KXTB-MRFD", "kxtbmrfd", " kxtb mrfd ")) == "KXTB-MRFD"
expect tidy("") == "-" and tidy("abcé") == "ABC-é"
