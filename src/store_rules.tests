// These tests break each rule on purpose. The mutations never do, so nothing else would notice if a
// rule were weakened or removed.
import server/saved_state
import ./mixer { Court }
import ./mixers { friday }
import ./roles { Role }

// Olga organizes the mixer "m", where five players are present.
fn sample_state() -> State {
  var sample = State {}
  sample.put_mixer("m", mixer_of("olga"))
  for id in ["ann", "bo", "cy", "di", "ed"] { sample.players.put(("m", id), :present) }
  sample
}

fn mixer_of(organizer_id: Str) -> Mixer {
  Mixer {
    organizer_id,
    code: organizer_id,
    details: friday(),
    courts: [Court { name: "North" }, Court { name: "South" }],
  }
}

// Returns the name of the rule that stops `user_id` from making this edit, if there is one.
fn broken_rule(before: State, user_id: Str, role: Int = 0, make_edit: fn(edit State)) -> Text? {
  var after = copy before, tx = saved_state.fake_tx(user_id, Moment.epoch(), role)
  make_edit(edit after)
  saved_state.run_rules(before, after, edit tx)
  tx.broken_rule.map(rule => "{rule.text()}")
}

test "only staff can set someone else's name" {
  expect broken_rule(State {}, "ann", db => db.names.put("ann", "Ann")) is none
  expect broken_rule(State {}, "bo", Role.staff.rank(), db => db.names.put("ann", "Ann")) is none
  expect broken_rule(State {}, "bo", db => db.names.put("ann", "Ann"))
    == "only staff can set someone else's name"
}

test "only its organizer changes a mixer" {
  (sample, rule) = (sample_state(), "only its organizer changes a mixer")
  expect broken_rule(sample, "ann", db => db.put_mixer("new", mixer_of("ann"))) is none
  expect broken_rule(sample, "ann", db => db.put_mixer("new", mixer_of("olga"))) == rule
  expect broken_rule(sample, "ann", db => db.put_mixer("m", mixer_of("ann"))) == rule
  expect broken_rule(sample, "ann", db => db.mixers.remove("m")) == rule
}

test "people join by themselves, and only they or the organizer mark or remove them" {
  sample = sample_state()
  rule = "people join by themselves, and only they or the organizer mark or remove them"
  expect broken_rule(sample, "flo", db => db.players.put(("m", "flo"), :present)) is none
  expect broken_rule(sample, each("ann", "olga"), db => db.players.put(("m", "ann"), :resting))
    is none
  expect broken_rule(sample, "olga", db => db.players.put(("m", "flo"), :present)) == rule
  expect broken_rule(sample, "bo", db => db.players.put(("m", "ann"), :resting)) == rule
  expect broken_rule(sample, "bo", db => db.players.remove(("m", "ann"))) == rule
}
