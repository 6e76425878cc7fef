// The staff, products and requests that the scenes share.
import json
import server/scenarios { Reply, TestClient, anonymous, as_user }
import ../products { Split }

pub fn log_in(name: Str) -> TestClient {
  as_user(name)
    .with_login(anonymous().post("/login", "name={name}&password={name}+password", :form))
}

pub fn hire(boss: TestClient, name: Str, role: Str) -> TestClient {
  body = json.object().put("name", name).put("password", "{name} password").put("role", role)
  expect boss.post("/staff", body.finish()).status() == 201
  log_in(name)
}

pub const prednisolone = """
  \{"name": "Prednisolone 5 mg", "unit": "tablet", "split": "halves",
   "packs": [\{"name": "box of 28", "holds": 28}, \{"name": "box of 50", "holds": 50}]}
  """

// A product in packs of 28. `strength` is JSON, so that a test can send one that makes no sense.
pub fn product_json(
  unit: Str,
  strength: Str = "null",
  split: Split? = none,
  days_after_opening: Int? = none,
) -> Text {
  var product = json.object()
    .put("name", "Sample")
    .put("unit", unit)
    .raw("packs", `[{"name":"pack","holds":28}]`)
    .raw("strength", strength)
  if split is some(pieces) { product = product.put("split", pieces.name) }
  if days_after_opening is some(days) { product = product.put("days_after_opening", days) }
  product.finish()
}

// Returns the admin and a technician, with prednisolone saved as "pred".
pub fn open_pharmacy() -> (TestClient, TestClient) {
  boss = log_in("boss")
  expect boss.put("/products/pred", prednisolone).status() == 201
  (boss, hire(boss, "tom", "technician"))
}

// Returns the admin and a technician, with "tabs" in packs of 28 and "caps" in packs of 15 and 21.
pub fn open_with_small_packs() -> (TestClient, TestClient) {
  (boss, tom) = open_pharmacy()
  tablets = product_json("tablet", `{"weight":"5 mg"}`, split: :halves)
  capsules =
    `{"name":"Sample","unit":"capsule","packs":[{"name":"15","holds":15},{"name":"21","holds":21}]}`
  expect boss.put("/products/tabs", tablets).status() == 201
  expect boss.put("/products/caps", capsules).status() == 201
  (boss, tom)
}

pub fn submit(client: TestClient, product: Str, directions: Str) -> Reply {
  client.post(
    "/calculations",
    json.object().put("product", product).put("directions", directions).finish(),
  )
}

// `more` is further members of the JSON object.
pub fn submit_with(client: TestClient, product: Str, directions: Str, more: Str) -> Reply {
  client.post(
    "/calculations",
    "\{\"product\":\"{product}\",\"directions\":\"{directions}\",{more}}",
  )
}

pub fn clarify(client: TestClient, id: Str, body: Str) -> Reply {
  client.post("/referrals/{id}/clarify", body)
}

// The quantity, the part that's on hand, what's dispensed, the waste and the days covered.
pub fn totals(reply: Reply) -> Text {
  amounts =
    ["quantity", "from_on_hand", "dispensed", "waste"].map(name => reply.text_at("supply.{name}"))
  "{amounts.join(", ")}, {reply.int_at("supply.days_covered")}"
}
