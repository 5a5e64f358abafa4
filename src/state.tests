// These tests break each rule on purpose. The mutations never do, so nothing else would notice if a
// rule were weakened or removed.

fn loom_of(width: Width) -> Loom {
  Loom { name: "A loom", width, starting_pace: 5_000, takes_orders: true }
}

fn sample() -> State {
  var workshop = State {}
  workshop.looms.insert("narrow", loom_of(150))
  workshop.looms.insert("wide", loom_of(300))
  workshop
}

// Returns the rule that stops this edit of the sample, or "" if none does. Dara is at the desk, and
// everyone else is a weaver.
fn broken_by(user_id: Str, make_edit: fn(edit State)) -> Text {
  before = sample()
  role = if user_id == "dara" { Role.desk } else { Role.weaver }
  var after = copy before, tx = saved_state.fake_tx(user_id, Moment.epoch(), role.rank())
  make_edit(edit after)
  saved_state.run_rules(before, after, edit tx)
  "{tx.broken_rule?.text() else ""}"
}

test "only the desk can set someone else's name" {
  expect broken_by(each("dara", "wes"), db => db.names.put("wes", "Wes")) == ""
  expect broken_by("yara", db => db.names.put("wes", "Wes")).contains("someone else's name")
}

test "only the desk changes looms" {
  expect broken_by("dara", db => db.looms.put("new", loom_of(200))) == ""
  expect broken_by("wes", db => db.looms.put(each("new", "wide"), loom_of(400)))
    .contains("only the desk")
}
