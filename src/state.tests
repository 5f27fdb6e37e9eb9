// These tests break the rules on purpose. No command does, so nothing else would notice if one were
// weakened.

// Season 1 is open, and season 2 is closed.
fn is_allowed(id: SeasonId, season: Season) -> Bool {
  var before = State {}
  before.seasons.insert(1, Season { sire: "pa", dam: "ma" })
  before.seasons.insert(2, Season { sire: "pa", dam: "ma", is_open: false })

  var after = copy before, tx = saved_state.fake_tx("", Moment.epoch())
  after.seasons.put(id, season)
  saved_state.run_rules(before, after, edit tx)
  tx.broken_rule is none
}

test "a season keeps its pair, whether it closes or reopens" {
  id = each(1, 2)
  is_open = each(true, false)
  expect is_allowed(id, Season { sire: "pa", dam: "ma", is_open })
  expect not is_allowed(id, Season { sire: "bo", dam: "ma", is_open })
  expect not is_allowed(id, Season { sire: "pa", dam: "jo", is_open })
}
