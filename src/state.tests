// These tests break each rule in `State.rules` on purpose. The routes never do, so nothing else
// would notice if a rule were weakened or removed.
import ./abbreviations { Abbreviation }
import ./access { Role }
import ./samples

// Returns whether the rules let someone in this role make the edit.
fn is_allowed(role: Role, make_edit: fn(edit State)) -> Bool {
  var before = State {}
  before.start()
  before.products.put("pred", samples.tablets([28]))
  var after = copy before, tx = saved_state.fake_tx("ann", Moment.epoch(), role.rank)
  make_edit(edit after)
  saved_state.run_rules(before, after, edit tx)
  tx.broken_rule is none
}

test "only a pharmacist adds, edits or removes a product" {
  role = each(Role.all)
  code = each("pred", "new")
  may = role is not :technician
  expect is_allowed(role, state => state.products.put(code, samples.tablets([56]))) == may
  expect is_allowed(role, state => state.products.remove("pred")) == may
}

test "only a pharmacist adds, edits or removes an abbreviation" {
  role = each(Role.all)
  key = each("bid", "new")
  may = role is not :technician
  changed = Abbreviation { meanings: [:directions("daily")] }
  expect is_allowed(role, state => state.abbreviations.put(key, changed)) == may
  expect is_allowed(role, state => state.abbreviations.remove("bid")) == may
}
