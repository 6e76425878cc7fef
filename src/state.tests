// These tests break each rule in `State.rules` on purpose. The routes never do, so nothing else
// would notice if a rule were weakened or removed.
import ./abbreviations { Abbreviation }
import ./access { Role }
import ./calculations { Directions, Note, Review, Stamp }
import ./products { Pack }
import ./samples

const stamp = Stamp { by: "ann", at: Moment.epoch() }

fn submitted(state: State, directions: Directions) -> Calculation {
  outcome = state.calculate("pred", directions, none, none)
  Calculation { product_code: "pred", directions, supply_days: none, submitted: stamp, outcome }
}

fn declined(calculation: Calculation, note: Note) -> Calculation {
  Calculation { ..calculation, review: Review { stamp, decision: :declined(note) } }
}

// Returns whether the rules let someone in this role make the edit.
fn is_allowed(role: Role, make_edit: fn(edit State)) -> Bool {
  var before = State {}
  before.start()
  before.products.put("pred", samples.tablets([28]))
  for weight in ["2 mg", "1 mg"] {
    before.set_product("dosed", samples.with_strength(samples.tablets([28]), weight))
  }

  before.calculations.put("calculated", submitted(before, "1 daily"))
  before.calculations.put("waiting", submitted(before, "1 od"))
  before.calculations.put("declined", declined(submitted(before, "1 od"), "unclear"))
  var after = copy before, tx = saved_state.fake_tx("ann", Moment.epoch(), role.rank)
  make_edit(edit after)
  saved_state.run_rules(before, after, edit tx)
  tx.broken_rule is none
}

test "only a pharmacist adds, edits or removes a product" {
  role = each(Role.all)
  code = each("pred", "new")
  may = role is not :technician
  expect is_allowed(role, state => state.products.put(code, samples.tablets([56]))) == may
  expect is_allowed(role, state => state.products.remove("pred")) == may
}

// The names in each row are the same, apart from case and the spaces at their ends.
const pack_names: List<List<Text>> = [
  ["bottle", "Bottle", " BOTTLE\t"],
  ["bottle 2", "bottle 2 "],
  ["étui", "Étui"],
]

test "a product is saved only if each of its packs has a name of its own" {
  rows = [each(0..3), each(0..3), each(0..3)]
  packs = rows.map(row => {
    Pack { name: pack_names[row][each(0..pack_names[row].size)], holds: 28 }
  })

  product = Product { ..samples.tablets([28]), packs }
  code = each("pred", "new")
  expect is_allowed(:admin, state => state.products.put(code, product)) == (Set.of(rows).size == 3)
}

test "a strength is only replaced or removed if that's counted, and the count is kept" {
  plain = samples.tablets([28])
  later = each(some(samples.with_strength(plain, "5 mg")), some(plain), none)
  expect is_allowed(:admin, state => state.set_product("dosed", later))
  expect not is_allowed(:admin, state => {
    if later is some(product) {
      state.products.put("dosed", product)
    } else {
      state.products.remove("dosed")
    }
  })

  expect not is_allowed(:admin, state => state.strength_changes.remove("dosed"))
}

test "only a pharmacist adds, edits or removes an abbreviation" {
  role = each(Role.all)
  key = each("bid", "new")
  may = role is not :technician
  changed = Abbreviation { meanings: [:directions("daily")] }
  expect is_allowed(role, state => state.abbreviations.put(key, changed)) == may
  expect is_allowed(role, state => state.abbreviations.remove("bid")) == may
}

test "nobody makes a server new again" {
  expect not is_allowed(each(Role.all), state => state.has_started = false)
}

test "only a pharmacist answers or discards a referral" {
  role = each(Role.all)
  id = each("waiting", "new")
  answer =
    is_allowed(role, state => state.calculations.put(id, declined(submitted(state, "1 od"), "no")))
  expect answer == (role is not :technician)
  expect is_allowed(role, state => state.calculations.remove("waiting"))
    == (role is not :technician)
}

test "nobody changes an answer" {
  id = each("calculated", "waiting", "declined")
  expect not is_allowed(:admin, state => state.calculations.put(id, submitted(state, "2 daily")))
  for (answered, directions) in [("calculated", "1 daily"), ("declined", "1 od")] {
    expect not is_allowed(:admin, state => state.calculations.remove(answered))
    expect not is_allowed(:admin, state => {
      state.calculations.put(answered, declined(submitted(state, directions), "second thoughts"))
    })
  }
}
