test "a game that an earlier release called off is final once a later round has been drawn" {
  expect not Outcome.called_off.is_off_for_good(2, 2)
  expect Outcome.called_off.is_off_for_good(2, 3)
}
