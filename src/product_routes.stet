// The routes through which pharmacists maintain the products.
import error
import json { Json }
import server/http { Request, Response }
import server/verbs { Verbs }
import ./access { Pharmacist, Technician }
import ./paging { Wanted }
import ./products { Product, ProductCode, Strength }
import ./state { database }

pub fn add_routes(edit router: http.Router<Text>) {
  router.read("GET /products", list)
  router.read("GET /products/:code", show)

  // allow(mass-assignment): a pharmacist sets every field of a product.
  router.write("PUT /products/:code", save)
  router.write("DELETE /products/:code", remove)
}

data Listed is Json { code: Text, name: Text, strength: Strength? }
data Listing is Json { products: List<Listed>, next: Text? }

fn list(_: Technician, request: Request, wanted: Wanted) -> Listing {
  database.read(request, state => {
    page = state.products.all().page(wanted.from, wanted.limit, (code, product) => {
      Listed { code, name: product.name, strength: product.strength }
    })

    Listing { products: page.items, next: page.next }
  })
}

fn show(_: Technician, request: Request, code: ProductCode) -> Product {
  database.read(request, state => error.found(state.products.get(code)))
}

fn save(by: Pharmacist, request: Request, code: ProductCode, product: Product) -> Response {
  database.write(request, by.caller, (state, tx) => {
    access.check_pharmacist(tx)
    if not product.has_distinct_packs() {
      fail error.bad_request("two packs have the same name", code: "duplicate_pack_name")
    }

    status: u16 = if state.products.has(code) { 200 } else { 201 }
    state.set_product(code, product)
    http.json_of(status, product)
  })
}

fn remove(by: Pharmacist, request: Request, code: ProductCode) -> Response {
  database.write(request, by.caller, (state, tx) => {
    access.check_pharmacist(tx)
    if not state.products.has(code) { fail error.not_found() }
    state.set_product(code, none)
    http.empty(204)
  })
}
