test "no kind of space or dash matters, wherever it is" {
  mark =
    each(" ", "\t", "\u{a0}", "\u{200b}", "\u{202f}", "\u{3000}", "-", "\u{2011}", "–", "—", "−")
  at = each(0..=8)
  expect plain("k7qm2x9d"[..at] + mark + "k7qm2x9d"[at..]) == "K7QM2X9D"
}

test "every character of a code matters" { expect plain(alphabet) == alphabet }
