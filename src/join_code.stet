// The code that lets someone into a mixer, such as K7QM-2X9D.
import calls
import server/backend { User }
import server/rate

// It's read aloud across a court, so it leaves out the characters that look alike.
const alphabet = "23456789ABCDEFGHJKMNPQRSTUVWXYZ"

pub fn random() -> Text {
  var code = ""
  for position in 0..8 {
    if position == 4 { code.add("-") }
    code.push_char(Char(alphabet[Random.below(alphabet.size)]))
  }

  code
}

// Codes are compared in this form, so that only their letters and digits matter, and not the case.
pub fn plain(typed: Str) -> Text {
  typed.upper_ascii().bytes.filter(byte => byte is '0'..='9' | 'A'..='Z').utf8_lossy()
}

expect plain(" k7qm 2x9d\n") == plain("K7QM-2X9D")
expect plain(random()).size == 8

// Joining takes a few of these, so there's room for a whole season's mixers at one sitting.
const attempts = rate.Rate { name: "codes", n: 300, per: 1h }

// A code that has been counted against whoever gave it. Looking up a mixer takes one of these, so
// no export lets anyone guess freely.
pub type Attempt { pub readonly code: Text }

pub fn attempt(user: User, code: Str) -> Attempt {
  if not rate.spend(attempts, user.id, 1) {
    fail calls.forbidden("You've tried too many codes. Try again in an hour.")
  }

  Attempt { code }
}
