// The code that lets someone into a mixer, such as K7QM-2X9D.

// It's read aloud across a court, so it leaves out the characters that look alike.
const alphabet = "23456789ABCDEFGHJKMNPQRSTUVWXYZ"

pub fn random() -> Text {
  var code = ""
  for position in 0..8 {
    if position == 4 { code.add("-") }
    code.push_char(Char(alphabet[Random.below(alphabet.size)]))
  }

  code
}

// Codes are compared in this form, so that case, spaces and hyphens don't matter.
pub fn plain(typed: Str) -> Text { typed.trim().upper_ascii().replace("-", "").replace(" ", "") }

expect plain(" k7qm 2x9d\n") == plain("K7QM-2X9D")
expect plain(random()).size == 8
