// The stored data, and the rules that every change to it has to pass.
import server/saved_state { Tx }
import server/store
import ./abbreviations { Glossary }
import ./access
import ./starter_glossary
import ./products { Product }

pub type State {
  pub products: store.Table<Text, Product> = store.Table(),  // by code
  pub abbreviations: Glossary = store.Table(),
  has_started: Bool = false,
}

pub State is store.Tables

pub const database = saved_state.Database<State>.new()

// Only a new server gets the starter's abbreviations, so one that a pharmacist removes stays
// removed.
pub fn State.start(edit self) {
  if @has_started { return }
  starter_glossary.add_to(edit @abbreviations)
  @has_started = true
}

pub State is saved_state.Stored {
  keeps_members = true

  fn rules(before: State, after: State, edit tx: Tx) {
    // A new table won't compile until it's listed here.
    State { products, abbreviations, has_started } = after
    by_pharmacist = access.is_pharmacist(tx.role)

    products_guarded = products.all_changes(before.products, (_, _, _) => by_pharmacist)
    tx.guard_rule("only a pharmacist changes a product", products_guarded)

    is_first_start = has_started and not before.has_started
    abbreviations_guarded =
      abbreviations.all_changes(before.abbreviations, (_, _, _) => by_pharmacist or is_first_start)
    tx.guard_rule("only a pharmacist changes an abbreviation", abbreviations_guarded)
  }
}
