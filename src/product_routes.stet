// The routes through which pharmacists maintain the products.
import server/http { Request, Response }
import server/verbs { Verbs }
import ./access { Pharmacist }
import ./products { Product, ProductCode }
import ./state { database }

// allow(mass-assignment): a pharmacist sets every field of a product.
pub fn add_routes(edit router: http.Router<Text>) { router.write("PUT /products/:code", save) }

fn save(by: Pharmacist, request: Request, code: ProductCode, product: Product) -> Response {
  database.write(request, by.caller, (state, _) => {
    status: u16 = if state.products.has(code) { 200 } else { 201 }
    state.products.put(code, product)
    http.json_of(status, product)
  })
}
