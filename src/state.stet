// The stored data, and the rules that every change to it has to pass.
import error
import server/saved_state { Tx }
import server/store
import ./abbreviations { Glossary }
import ./access
import ./starter_glossary
import ./calculations { Calculation, Queue }
import ./calculator { Outcome }
import ./products { Days, OnHand, Product }
import ./stock { Basis }

pub type State {
  pub products: store.Table<Text, Product> = store.Table(),  // by code
  pub abbreviations: Glossary = store.Table(),
  pub calculations: store.Table<Text, Calculation, store.InMemory, Queue> = store.Table(),  // by id
  has_started: Bool = false,

  // By code, and kept past a deletion. `stock.Basis` says why.
  strength_changes: store.Table<Text, Int> = store.Table(),
}

pub State is store.Tables

pub const database = saved_state.Database<State>.new()

// Only a new server gets the starter's abbreviations, so one that a pharmacist removes stays
// removed.
pub fn State.start(edit self) {
  if @has_started { return }
  starter_glossary.add_to(edit @abbreviations)
  @has_started = true
}

fn State.product(self, code: Str) -> Product {
  @products.get(code) else fail error.new(422, "no product has that code", code: "unknown_product")
}

fn State.strength_changes_of(self, code: Str) -> Int { @strength_changes.get(code) else 0 }

// Saves the product, or with none removes it.
pub fn State.set_product(edit self, code: Str, product: Product?) {
  if stock.changes_strength(@products.get(code)?.strength, product?.strength) {
    @strength_changes.put(code, @strength_changes_of(code) + 1)
  }

  if product is some(saved) { @products.put(code, saved) } else { @products.remove(code) }
}

// What stock of the product is counted in now.
pub fn State.basis_of(self, code: Str) -> Basis {
  Product { unit, strength, .. } = @product(code)
  Basis { unit, strength, strength_changes: @strength_changes_of(code) }
}

// The product as it is now has that unit, and any strength that it had or has been given since.
spec fn State.is_unchanged(self, code: Text, basis: Basis) -> Bool {
  @products.row(code) is some(product)
    and product.unit == basis.unit
    and if basis.strength is some(earlier) {
      product.strength is some(later)
        and earlier.weight.thousandths_of_mcg() * later.per
          == later.weight.thousandths_of_mcg() * earlier.per
    } else {
      (@strength_changes.row(code) else 0) == basis.strength_changes
    }
}

// The stock that the technician sent. Fails if that may have been counted in something else.
pub fn State.stock_of(self, referral: Calculation) -> OnHand? {
  claim if succeeds { result == referral.on_hand }
  claim succeeds
    == ((referral.on_hand else 0) == 0
      or (referral.basis is some(basis) and @is_unchanged(referral.product_code, basis)))

  stock.carry_over(referral.on_hand, referral.basis, () => @basis_of(referral.product_code))
}

// Calculates with the product and the abbreviations as they are now.
pub fn State.calculate(
  self,
  code: Str,
  directions: Str,
  supply_days: Days?,
  on_hand: OnHand?,
) -> Outcome {
  calculator.calculate(directions, @product(code), supply_days, on_hand, @abbreviations)
}

// The outcome is what the calculator gives for these directions, with the stored product.
spec fn State.gives(
  self,
  outcome: Outcome,
  code: Text,
  directions: Text,
  supply_days: Days?,
  on_hand: OnHand?,
) -> Bool {
  @products.row(code) is some(product)
    and outcome == calculator.calculate(directions, product, supply_days, on_hand, @abbreviations)
}

// The row says what its stock was counted in, which is the stored product.
spec fn State.is_basis_of(self, row: Calculation) -> Bool {
  @products.row(row.product_code) is some(product)
    and row.basis is some(basis)
    and basis.unit == product.unit
    and basis.strength == product.strength
    and basis.strength_changes == (@strength_changes.row(row.product_code) else 0)
}

// Whatever the row has gained since `earlier` was calculated from the directions saved beside it.
spec fn State.has_calculated(self, earlier: Calculation?, row: Calculation) -> Bool {
  (earlier is not none
      or @gives(row.outcome, row.product_code, row.directions, row.supply_days, row.on_hand))
    and if row.review?.decision is some(:clarified(clarified)) and earlier?.review != row.review {
      @gives(
        :calculated(clarified.supply),
        row.product_code,
        clarified.directions,
        clarified.supply_days,
        clarified.on_hand,
      )
    }
}

pub State is saved_state.Stored {
  keeps_members = true

  fn rules(before: State, after: State, edit tx: Tx) {
    // A new table won't compile until it's listed here.
    State { products, abbreviations, calculations, has_started, strength_changes } = after
    by_pharmacist = access.is_pharmacist(tx.role)

    products_guarded = products.all_changes(before.products, (_, _, _) => by_pharmacist)
    products_hold = tx.keeps_rule("only a pharmacist changes a product", products_guarded)
    proved require products_hold

    packs_distinct = products.all_changes(before.products, (_, _, new_row) => {
      if new_row is some(product) { product.has_distinct_packs() } else { true }
    })

    packs_hold = tx.keeps_rule("no product is saved with two packs of one name", packs_distinct)
    proved require packs_hold

    changes_counted = products.all_changes(before.products, (code, old_row, new_row) => {
      not stock.changes_strength(old_row?.strength, new_row?.strength)
        or after.strength_changes_of(code) > before.strength_changes_of(code)
    })

    changes_hold = tx.keeps_rule("each change of a strength is counted", changes_counted)
    proved require changes_hold

    counts_rise = strength_changes.all_changes(before.strength_changes, (_, earlier, later) => {
      (later else 0) > (earlier else 0)
    })

    counts_hold = tx.keeps_rule("a count of strength changes never falls", counts_rise)
    proved require counts_hold

    // Otherwise a later change could pass as the first start, which adds the abbreviations.
    start_holds = tx.keeps_rule("a server stays started", has_started or not before.has_started)
    proved require start_holds

    is_first_start = has_started and not before.has_started
    abbreviations_guarded =
      abbreviations.all_changes(before.abbreviations, (_, _, _) => by_pharmacist or is_first_start)
    abbreviations_hold =
      tx.keeps_rule("only a pharmacist changes an abbreviation", abbreviations_guarded)
    proved require abbreviations_hold

    answers_kept = calculations.all_old_rows(before.calculations, row => row.is_waiting())
    answers_hold = tx.keeps_rule("an answer is never changed or removed", answers_kept)
    proved require answers_hold

    submissions_kept = calculations.all_changes(before.calculations, (_, old_row, new_row) => {
      match (old_row, new_row) {
        (some(earlier), some(later)) => earlier == Calculation { ..later, review: earlier.review }
        else => true
      }
    })

    submissions_hold = tx.keeps_rule("what was submitted is never rewritten", submissions_kept)
    proved require submissions_hold

    referrals_guarded = calculations.all_changes(before.calculations, (_, old_row, new_row) => {
      is_submission = old_row is none and new_row is some(row) and row.review is none
      by_pharmacist or is_submission
    })

    referrals_hold =
      tx.keeps_rule("only a pharmacist answers or discards a referral", referrals_guarded)
    proved require referrals_hold

    // This carries the claims of `calculate` over to every saved answer. It's only proved, since a
    // guard would do each calculation twice.
    if not tx.skips_proof {
      proved require every id: Text {
        if calculations.row(id) is some(row) {
          before.has_calculated(before.calculations.row(id), row)
            and if before.calculations.row(id) is none { before.is_basis_of(row) }
        }
      }
    }
  }
}
