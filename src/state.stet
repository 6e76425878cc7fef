// The stored data, and the rules that every change to it has to pass.
import server/saved_state { Tx }
import server/store
import ./access
import ./products { Product }

pub type State {
  pub products: store.Table<Text, Product> = store.Table(),  // by code
}

pub State is store.Tables

pub const database = saved_state.Database<State>.new()

pub State is saved_state.Stored {
  keeps_members = true

  fn rules(before: State, after: State, edit tx: Tx) {
    // A new table won't compile until it's listed here.
    State { products } = after
    by_pharmacist = access.is_pharmacist(tx.role)

    products_guarded = products.all_changes(before.products, (_, _, _) => by_pharmacist)
    tx.guard_rule("only a pharmacist changes a product", products_guarded)
  }
}
