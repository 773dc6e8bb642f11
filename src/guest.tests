test "no two of a guest's PINs have the same hash" {
  expect Set.of(List.filled_by(10_000, number => hash("gus", number.zero_pad(4)))).size == 10_000
  expect hash("gus", "0042") != hash("hal", "0042")
}
