import ./scoring { Score }

const anns = Report { score: Score { home: 11, away: 7 }, reporter: "ann" }
const bos = Report { score: Score { home: 11, away: 9 }, reporter: "bo" }
const agreed = Agreement { report: anns, confirmer: "cy", replaced: none }
const on_a_phone = Agreement { ..agreed, replaced: bos, phone: "olga" }

test "each outcome is read from the shape that earlier releases gave it, and saved in that shape" {
  pairs: [(SavedOutcome, Outcome)] = [
    (:in_play, :in_play),
    (:reported(anns), :reported(anns)),
    (:confirmed(anns, "cy"), :confirmed(agreed)),
    (:corrected(anns, "cy", bos), :confirmed(Agreement { ..agreed, replaced: bos })),
    (:confirmed_by_guest(on_a_phone), :confirmed(on_a_phone)),
    (:correcting(agreed, bos), :correcting(agreed, bos)),
    (:called_off_at(3, anns), :called_off(3, anns)),
  ]

  for (saved, outcome) in pairs {
    expect saved.outcome() == outcome and SavedOutcome(outcome) == saved
  }
}

test "a game that an earlier release called off is final once a later round has been drawn" {
  expect not SavedOutcome.called_off.outcome().is_off_for_good(2, 2)
  expect SavedOutcome.called_off.outcome().is_off_for_good(2, 3)
}
