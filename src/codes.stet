// An invitation's code, such as KXTB-MRFD, which is short enough to read out across a room.
import ./state { State }

// With no vowels or digits, a code spells no word and has nothing to mistake for something else.
const letters = "BCDFGHJKLMNPQRSTVWXZ"

pub fn unused(db: State) -> Text {
  loop {
    code = "{four_letters()}-{four_letters()}"
    if db.games.find(it => it.code, code) is none { return code }
  }
}

fn four_letters() -> Text {
  List.filled_by(4, _ => "{Char(letters[Random.below(letters.size)])}").join("")
}

// Writes a code as it's saved, whatever case, spaces or hyphens it was typed with. An invitation's
// link stands for its code.
pub fn tidy(typed: Str) -> Text {
  upper = typed.upper_ascii()
  bare = (code_in_link(upper) else upper).replace("-", "").replace(" ", "")
  head = bare.first_bytes(4)
  "{head}-{bare[head.size..]}"
}

const code_characters = ascii_set_where(c => c is 'A'..='Z' | '0'..='9' | '-')

// A link that has been through a chat may have picked up a query or a full stop.
fn code_in_link(upper: Str) -> Str? {
  rest = try upper.cut_text("/JOIN/").1
  rest.first_bytes(rest.bytes.skip(0, code_characters))
}

expect tidy(each("KXTB-MRFD", "kxtbmrfd", " kxtb mrfd ")) == "KXTB-MRFD"
expect tidy("") == "-" and tidy("abcé") == "ABC-é"

expect tidy("https://example.com/join/KXTB-MRFD" + each("", " ", "\n", "\u{a0}", "/", ".", "?a=b"))
  == "KXTB-MRFD"

expect tidy(" example.com:8080/join/kxtbmrfd") == "KXTB-MRFD" and tidy("example.com/join/") == "-"
