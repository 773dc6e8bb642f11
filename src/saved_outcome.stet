// How a game's outcome is saved. Each release that needed more room added a case, so one idea has
// several shapes here. Other code works with an `Outcome`, through `State.outcome_of` and
// `State.put_outcome`. Only the checks read these shapes too, so as not to share a slip with this.
import ./scoring { Agreement, Outcome, Report }

pub type SavedOutcome =
  | in_play
  | reported(Report)
  | confirmed(report: Report, confirmer: Text)
  | correcting(standing: Agreement, report: Report?)
  | corrected(report: Report, confirmer: Text, replaced: Report)
  // This stands for `confirmed` or `corrected`, which have no room for a phone.
  | confirmed_by_guest(Agreement)
  | called_off_at(draws_made: Int, report: Report?)
  // Only earlier releases saved this.
  | called_off

pub fn SavedOutcome.outcome(take self) -> Outcome {
  match take self {
    :in_play => :in_play
    :reported(report) => :reported(report)
    :confirmed(report, confirmer) => :confirmed(Agreement { report, confirmer, replaced: none })
    :corrected(report, confirmer, replaced) => :confirmed(Agreement { report, confirmer, replaced })
    :confirmed_by_guest(agreed) => :confirmed(agreed)
    :correcting(standing, report) => :correcting(standing, report)
    :called_off_at(draws_made, report) => :called_off(draws_made, report)
    :called_off => :called_off(none, none)
  }
}

// A confirmed score gets the oldest shape that has room for it, which the most releases can read.
pub fn SavedOutcome.new(take outcome: Outcome) -> SavedOutcome {
  proved require outcome is not :called_off(none, _)
  claim result.outcome() == outcome

  match take outcome {
    :in_play => :in_play
    :reported(report) => :reported(report)
    :confirmed(agreed) => {
      if agreed.phone is not none { return :confirmed_by_guest(agreed) }
      replaced = agreed.replaced else return :confirmed(agreed.report, agreed.confirmer)
      :corrected(agreed.report, agreed.confirmer, replaced)
    }
    :correcting(standing, report) => :correcting(standing, report)
    :called_off(draws_made, report) => :called_off_at(draws_made else never, report)
  }
}
