// These tests run the real server on a simulated network, disk and clock.
import json
import tasks
import server/access_test { Customer }
import server/request_search
import server/scenarios { Reply, TestClient, anonymous, as_user, checkpoint, kill, start }
import ./products { Split }

fn with_server(scenario: fn()) {
  scenarios.run(main, settings: ["ADMIN_NAME=boss", "ADMIN_PASSWORD=boss password"], scenario)
}

fn log_in(name: Str) -> TestClient {
  as_user(name)
    .with_login(anonymous().post("/login", "name={name}&password={name}+password", :form))
}

fn hire(boss: TestClient, name: Str, role: Str) -> TestClient {
  body = json.object().put("name", name).put("password", "{name} password").put("role", role)
  expect boss.post("/staff", body.finish()).status() == 201
  log_in(name)
}

const prednisolone = """
  \{"name": "Prednisolone 5 mg", "unit": "tablet", "split": "halves",
   "packs": [\{"name": "box of 28", "holds": 28}, \{"name": "box of 50", "holds": 50}]}
  """

test "a saved product survives a crash" with scenarios {
  with_server(() => {
    boss = log_in("boss")
    expect anonymous().put("/products/pred", prednisolone).status() == 401
    expect boss.put("/products/pred", prednisolone).status() == 201

    kill()
    start([])
    expect boss.put("/products/pred", prednisolone).status() == 200
  })
}

test "a product that makes no sense is refused" with scenarios {
  with_server(() => {
    boss = log_in("boss")
    for (good, bad) in [
      (`"tablet"`, `"capsule"`),
      (`"holds": 28`, `"holds": 0`),
      (`"split": "halves"`, `"days_after_opening": 0`),
      (`"split"`, `"splits"`),
    ] {
      expect boss.put("/products/pred", prednisolone.replace(good, bad)).status() == 400
    }

    expect boss.put("/products/pred", `{"name":"a","unit":"ml","packs":[]}`).status() == 400
  })
}

test "a product whose packs can't be told apart is refused" with scenarios {
  with_server(() => {
    boss = log_in("boss")
    alike = `{"name":"Drops","unit":"drop","packs":[{"name":"Bottle","holds":100},{"name":"bottle ","holds":50}]}`
    expect boss.put("/products/drops", alike).status() == 400
    expect boss.get("/products/drops").status() == 404

    apart = alike.replace("Bottle", "large bottle").replace("bottle ", "small bottle")
    expect boss.put("/products/drops", apart).status() == 201
  })
}

test "an admin adds and removes staff, and a role sets what each may do" with scenarios {
  with_server(() => {
    boss = log_in("boss")
    (pam, tom) = (hire(boss, "pam", "pharmacist"), hire(boss, "tom", "technician"))
    expect tom.put("/products/pred", prednisolone).status() == 403
    expect pam.put("/products/pred", prednisolone).status() == 201

    newcomer = `{"name":"eve","password":"eve password","role":"pharmacist"}`
    expect pam.post("/staff", newcomer).status() == 403
    expect boss.post("/staff", newcomer.replace("pharmacist", "admin")).status() == 400

    staff = boss.get("/staff")
    expect staff.int_at("staff.size") == 3 and staff.text_at("staff.1.role") == "pharmacist"
    expect boss.delete("/staff/{staff.text_at("staff.0.id")}").status() == 403
    expect boss.delete("/staff/{staff.text_at("staff.1.id")}").status() == 204
    expect pam.put("/products/pred", prednisolone).status() == 401
  })
}

test "staff can replace the password that they were given" with scenarios {
  with_server(() => {
    tom = hire(log_in("boss"), "tom", "technician")
    change = `{"password":"tom password","new_password":"only tom knows"}`
    expect tom.post("/password", change).status() == 200
    expect anonymous().post("/login", `{"name":"tom","password":"tom password"}`).status() == 401
    expect anonymous().post("/login", `{"name":"tom","password":"only tom knows"}`).status() == 200
  })
}

test "technicians read the products, and only pharmacists remove them" with scenarios {
  with_server(() => {
    boss = log_in("boss")
    tom = hire(boss, "tom", "technician")
    for code in ["a", "b"] {
      expect boss.put("/products/{code}", prednisolone).status() == 201
    }

    first = tom.get("/products?limit=1")
    expect first.text_at("products.0.code") == "a"
    expect tom.get("/products?from={first.text_at("next")}").text_at("products.0.code") == "b"
    expect tom.get("/products/a").int_at("packs.1.holds") == 50

    expect tom.delete("/products/a").status() == 403
    expect boss.delete("/products/a").status() == 204
    expect boss.delete("/products/a").status() == 404 and tom.get("/products/a").status() == 404
  })
}

test "pharmacists maintain the abbreviations, and a restart doesn't bring one back" with scenarios {
  with_server(() => {
    boss = log_in("boss")
    tom = hire(boss, "tom", "technician")
    five_days = `{"meanings":[{"directions":"5 days"}]}`
    expect tom.put("/abbreviations/5%2F7", five_days).status() == 403
    expect boss.put("/abbreviations/5%2F7", five_days).status() == 201
    expect boss.put("/abbreviations/Q.D.S.", five_days).status() == 200
    expect boss.put("/abbreviations/daily", five_days).text_at("error") == "already_plain"
    expect tom.delete("/abbreviations/tds").status() == 403
    expect boss.delete("/abbreviations/tds").status() == 204
    expect boss.delete("/abbreviations/tds").status() == 404

    kill()
    start([])
    listed = tom.get("/abbreviations?limit=200")
    expect listed.text_at("abbreviations.0.shorthand") == "5/7"
    expect listed.contains("tid") and not listed.contains("tds")
  })
}

// Returns the admin and a technician, with prednisolone saved as "pred".
fn open_pharmacy() -> (TestClient, TestClient) {
  boss = log_in("boss")
  expect boss.put("/products/pred", prednisolone).status() == 201
  (boss, hire(boss, "tom", "technician"))
}

fn submit(client: TestClient, product: Str, directions: Str) -> Reply {
  client.post(
    "/calculations",
    json.object().put("product", product).put("directions", directions).finish(),
  )
}

test "the spec's example gets a reading, a schedule, the days covered and its packs"
    with scenarios {
  with_server(() => {
    (_, tom) = open_pharmacy()
    reply = submit(tom, "pred", "two tablets twice daily for five days, then one daily")
    expect reply.status() == 201 and reply.text_at("status") == "calculated"
    expect reply.text_at("submitted.by") == "tom"
    expect reply.text_at("supply.reading")
      == "2 tablets twice a day for 5 days, then 1 tablet once a day"
    expect reply.text_at("supply.quantity") == "43" and reply.text_at("supply.dispensed") == "50"
    expect reply.text_at("supply.waste") == "7" and reply.int_at("supply.days_covered") == 35
    expect reply.json_at("supply.packs") == `[{"name":"box of 50","holds":50,"count":1}]`
    expect reply.int_at("supply.schedule.size") == 28
    expect reply.json_at("supply.schedule.4")
      == `{"day":5,"total":"4","doses":[{"amount":"2"},{"amount":"2"}]}`
    expect reply.json_at("supply.schedule.5") == `{"day":6,"total":"1","doses":[{"amount":"1"}]}`
  })
}

test "the answer says when to open each bottle, and when it expires" with scenarios {
  with_server(() => {
    (boss, tom) = open_pharmacy()
    drops = `{"name":"Latanoprost","unit":"drop","site":"eye","days_after_opening":28,"packs":[{"name":"2.5 ml","holds":80}]}`
    expect boss.put("/products/lat", drops).status() == 201
    reply =
      tom.post("/calculations", `{"product":"lat","directions":"1 gtt ou qhs","supply_days":30}`)
    expect reply.text_at("supply.quantity") == "60" and reply.int_at("supply.days_covered") == 56
    expect reply.int_at("supply.packs.0.count") == 2
    expect reply.json_at("supply.openings.0")
      == `{"pack":"2.5 ml","open_on_day":1,"use_by_day":28,"used":"56"}`
    expect reply.json_at("supply.openings.1")
      == `{"pack":"2.5 ml","open_on_day":29,"use_by_day":56,"used":"4"}`
    expect reply.json_at("supply.schedule.0.doses")
      == `[{"amount":"1","time":"night","place":{"side":"each","site":"eye"}}]`
  })
}

test "packs of several sizes are each counted, from the largest" with scenarios {
  with_server(() => {
    (_, tom) = open_pharmacy()
    reply = submit(tom, "pred", "1 1/2 daily x 69 d")
    expect reply.text_at("supply.quantity") == "103 1/2"
    expect reply.text_at("supply.dispensed") == "106" and reply.text_at("supply.waste") == "2 1/2"
    expect reply.json_at("supply.packs")
      == `[{"name":"box of 50","holds":50,"count":1},{"name":"box of 28","holds":28,"count":2}]`
  })
}

test "doubtful directions are referred, with no quantity" with scenarios {
  with_server(() => {
    (_, tom) = open_pharmacy()
    for (directions, reason) in [("1 od", "ambiguous"), ("1 daily ud", "unknown_word")] {
      reply = submit(tom, "pred", directions)
      expect reply.status() == 201 and reply.text_at("status") == "referred"
      expect reply.text_at("doubts.0.reason") == reason and not reply.contains("quantity")
    }
  })
}

test "an unknown product, or a patient's details, are refused" with scenarios {
  with_server(() => {
    (_, tom) = open_pharmacy()
    expect submit(tom, "other", "1 daily").text_at("error") == "unknown_product"
    with_patient = `{"product":"pred","directions":"1 daily","patient":"Ann"}`
    expect tom.post("/calculations", with_patient).status() == 400
  })
}

test "an answer outlasts a crash, and changes to its product and abbreviations" with scenarios {
  with_server(() => {
    (boss, tom) = open_pharmacy()
    given = submit(tom, "pred", "1/2 bid x 7 days")
    expect boss.delete("/products/pred").status() == 204
    expect boss.put("/abbreviations/bid", `{"meanings":[{"directions":"daily"}]}`).status() == 200

    kill()
    start([])
    expect tom.get("/calculations/{given.text_at("id")}").body == given.body
  })
}

// A product in packs of 28. `strength` is JSON, so that a test can send one that makes no sense.
fn product_json(
  unit: Str,
  strength: Str = "null",
  split: Split? = none,
  days_after_opening: Int? = none,
) -> Text {
  var product = json.object()
    .put("name", "Sample")
    .put("unit", unit)
    .raw("packs", `[{"name":"pack","holds":28}]`)
    .raw("strength", strength)
  if split is some(pieces) { product = product.put("split", pieces.name) }
  if days_after_opening is some(days) { product = product.put("days_after_opening", days) }
  product.finish()
}

test "a strength is listed with its product, and with each answer for it" with scenarios {
  with_server(() => {
    (boss, tom) = open_pharmacy()
    strength = `{"weight":"125 mg","per":5}`
    expect tom.put("/products/a", product_json("ml", strength)).status() == 403
    expect boss.put("/products/a", product_json("ml", strength)).status() == 201
    expect tom.get("/products/a").json_at("strength") == strength
    expect tom.get("/products").json_at("products.0.strength") == strength
    expect submit(tom, "a", "5 ml daily").json_at("supply.strength") == strength
    expect not submit(tom, "pred", "1 daily").contains("strength")

    saved = boss.put("/products/b", product_json("tablet", `{"weight":"0.125MG"}`))
    expect saved.json_at("strength") == `{"weight":"0.125 mg","per":1}`
  })
}

test "a strength that makes no sense is refused" with scenarios {
  with_server(() => {
    boss = log_in("boss")
    for (unit, strength) in [
      ("tablet", `{"weight":"0 mg"}`),
      ("tablet", `{"weight":"5"}`),
      ("tablet", `{"weight":5}`),
      ("tablet", `{"weight":"5 ml"}`),
      ("tablet", `{"weight":"5 ug"}`),
      ("tablet", `{"weight":"5 mg","per":5}`),
      ("tablet", `{"per":1}`),
      ("drop", `{"weight":"5 mg","per":2}`),
      ("ml", `{"weight":"125 mg","per":0}`),
      ("ml", `{"weight":"125 mg","per":2.5}`),
      ("ml", `{"weight":"125 mg","per":1001}`),
      ("ml", `{"weight":"125 mg","in":5}`),
      ("patch", `{"weight":"5 mg"}`),
      ("unit", `{"weight":"5 mg"}`),
    ] {
      expect boss.put("/products/a", product_json(unit, strength)).status() == 400
    }

    expect boss.put("/products/a", product_json("ml", `{"weight":"1 g","per":1000}`)).status()
      == 201
  })
}

test "a taper by weight gets its tablets and packs, and reads as it was prescribed" with scenarios {
  with_server(() => {
    (boss, tom) = open_pharmacy()
    tablets = product_json("tablet", `{"weight":"5 mg"}`, split: :halves)
    expect boss.put("/products/pred", tablets).status() == 200
    reply = submit(
      tom,
      "pred",
      "40 mg daily for 5 days, then 7.5 mg daily for 3 days, then 1 tablet daily for 2 days",
    )
    expect reply.text_at("supply.reading")
      == "40 mg (8 tablets) once a day for 5 days, then 7.5 mg (1 1/2 tablets) once a day for 3 days, then 1 tablet once a day for 2 days"
    expect reply.text_at("supply.quantity") == "46 1/2" and reply.text_at("supply.waste") == "9 1/2"
    expect reply.int_at("supply.packs.0.count") == 2
    expect reply.json_at("supply.schedule.5")
      == `{"day":6,"total":"1 1/2","doses":[{"amount":"1 1/2"}]}`
  })
}

test "an answer keeps the strength that it was calculated with" with scenarios {
  with_server(() => {
    (boss, tom) = open_pharmacy()
    referral = submit(tom, "pred", "20 mg daily for 5 days")
    expect referral.text_at("status") == "referred"
    id = referral.text_at("id")

    expect boss.put("/products/pred", product_json("tablet", `{"weight":"5 mg"}`)).status() == 200
    given = clarify(boss, id, `{"directions":"20 mg daily for 5 days"}`)
    expect given.text_at("supply.quantity") == "20"
    expect given.text_at("supply.strength.weight") == "5 mg"

    expect boss.put("/products/pred", product_json("tablet", `{"weight":"10 mg"}`)).status() == 200
    kill()
    start([])
    expect tom.get("/calculations/{id}").body == given.body
    expect submit(tom, "pred", "20 mg daily for 5 days").text_at("supply.quantity") == "10"
  })
}

test "while a strength changes, each answer agrees with the one that it shows" with scenarios {
  with_server(() => {
    (boss, tom) = open_pharmacy()
    expect boss.put("/products/pred", product_json("tablet", `{"weight":"5 mg"}`)).status() == 200
    replies = simulate(only: [], () => tasks.map_index(3, i => {
      if i == 1 {
        boss.put("/products/pred", product_json("tablet", `{"weight":"10 mg"}`))
      } else {
        submit(tom, "pred", "20 mg daily for 5 days")
      }
    }))

    expect replies[1].status() == 200
    for reply in [replies[0], replies[2]] {
      expect (reply.text_at("supply.strength.weight"), reply.text_at("supply.quantity")) is (
        "5 mg",
        "20",
      ) | ("10 mg", "10")
    }
  })
}

test "a weight can't be given a meaning" with scenarios {
  with_server(() => {
    (boss, tom) = open_pharmacy()
    one_tablet = `{"meanings":[{"directions":"1 tablet"}]}`
    expect boss.put("/abbreviations/mg", `{"meanings":[{"advice":"mg"}]}`).status() == 400
    expect boss.put("/abbreviations/5%20mg", one_tablet).status() == 400
    expect boss.put("/abbreviations/500MCG", one_tablet).status() == 400

    five_days = `{"meanings":[{"directions":"for 5 days"}]}`
    expect boss.put("/abbreviations/5%2F7", five_days).status() == 201
    expect submit(tom, "pred", "1 tds 5/7").text_at("supply.quantity") == "15"
  })
}

// Returns the admin and a technician, with "tabs" in packs of 28 and "caps" in packs of 15 and 21.
fn open_with_small_packs() -> (TestClient, TestClient) {
  (boss, tom) = open_pharmacy()
  tablets = product_json("tablet", `{"weight":"5 mg"}`, split: :halves)
  capsules =
    `{"name":"Sample","unit":"capsule","packs":[{"name":"15","holds":15},{"name":"21","holds":21}]}`
  expect boss.put("/products/tabs", tablets).status() == 201
  expect boss.put("/products/caps", capsules).status() == 201
  (boss, tom)
}

// `more` is further members of the JSON object.
fn submit_with(client: TestClient, product: Str, directions: Str, more: Str) -> Reply {
  client.post(
    "/calculations",
    "\{\"product\":\"{product}\",\"directions\":\"{directions}\",{more}}",
  )
}

// The quantity, the part that's on hand, what's dispensed, the waste and the days covered.
fn totals(reply: Reply) -> Text {
  amounts =
    ["quantity", "from_on_hand", "dispensed", "waste"].map(name => reply.text_at("supply.{name}"))
  "{amounts.join(", ")}, {reply.int_at("supply.days_covered")}"
}

test "a patient who has 10 of 30 tablets gets one pack and not two" with scenarios {
  with_server(() => {
    (_, tom) = open_with_small_packs()
    ten = submit_with(tom, "tabs", "1 daily", `"supply_days":30,"on_hand":10`)
    expect ten.int_at("on_hand") == 10 and totals(ten) == "30, 10, 28, 8, 38"
    expect ten.json_at("supply.packs") == `[{"name":"pack","holds":28,"count":1}]`
    expect ten.json_at("supply.openings") == `[{"pack":"pack","open_on_day":11,"used":"20"}]`

    unsaid = submit_with(tom, "tabs", "1 daily", `"supply_days":30`)
    expect unsaid.int_at("supply.packs.0.count") == 2 and unsaid.text_at("supply.waste") == "26"
    expect unsaid.json_at("supply.schedule") == ten.json_at("supply.schedule")
    null = submit_with(tom, "tabs", "1 daily", `"supply_days":30,"on_hand":null`)
    expect null.json_at("supply") == unsaid.json_at("supply")
    expect not unsaid.contains("on_hand") and not null.contains("on_hand")

    zero = submit_with(tom, "tabs", "1 daily", `"supply_days":30,"on_hand":0`)
    expect zero.int_at("on_hand") == 0 and totals(zero) == "30, 0, 56, 26, 56"
    expect zero.json_at("supply.packs") == unsaid.json_at("supply.packs")
  })
}

test "the waste is what the new packs hold beyond the part that they supply" with scenarios {
  with_server(() => {
    (_, tom) = open_with_small_packs()
    seven = submit_with(tom, "caps", "1 tds for 7 days", `"on_hand":7`)
    expect totals(seven) == "21, 7, 15, 1, 7"
    expect seven.json_at("supply.openings") == `[{"pack":"15","open_on_day":3,"used":"14"}]`

    five = submit_with(tom, "caps", "1 tds for 7 days", `"on_hand":5`)
    expect totals(five) == "21, 5, 21, 5, 7"
    expect five.json_at("supply.openings") == `[{"pack":"21","open_on_day":2,"used":"16"}]`

    halves = submit_with(tom, "tabs", "7.5 mg daily for 5 days", `"on_hand":4`)
    expect totals(halves) == "7 1/2, 4, 28, 24 1/2, 5"
    expect halves.json_at("supply.openings") == `[{"pack":"pack","open_on_day":3,"used":"3 1/2"}]`
  })
}

test "a patient who has enough gets no packs" with scenarios {
  with_server(() => {
    (boss, tom) = open_with_small_packs()
    expect boss.put("/products/syrup", product_json("ml")).status() == 201
    for (product, directions, on_hand, expected) in [
      ("caps", "1 tds for 7 days", 21, "21, 21, 0, 0, 7"),
      ("caps", "1 tds for 7 days", 40, "21, 21, 0, 0, 7"),
      ("tabs", "2 daily", 75, "56, 56, 0, 0, 37"),
      ("tabs", "7.5 mg daily for 5 days", 100_000, "7 1/2, 7 1/2, 0, 0, 5"),
      ("syrup", "2.5 ml daily for 3 days", 8, "7.5, 7.5, 0, 0, 3"),
    ] {
      reply = submit_with(tom, product, directions, "\"on_hand\":{on_hand}")
      expect reply.int_at("on_hand") == on_hand and totals(reply) == expected
      expect reply.json_at("supply.packs") == "[]" and reply.json_at("supply.openings") == "[]"
    }
  })
}

const bad_stocks: List<Text> = ["-1", "2.5", "100001", `"10"`, "true", "[10]"]

test "stock on hand has to be a whole number from 0 to 100,000" with scenarios {
  with_server(() => {
    (boss, tom) = open_pharmacy()
    id = submit(tom, "pred", "1 od").text_at("id")
    for bad in bad_stocks {
      expect submit_with(tom, "pred", "1 daily", "\"on_hand\":{bad}").status() == 400
      clarification = `{"directions":"1 daily","on_hand":BAD}`.replace("BAD", bad)
      expect clarify(boss, id, clarification).status() == 400
    }

    expect tom.get("/calculations/{id}").text_at("status") == "referred"
  })
}

test "a pharmacist keeps, clears or replaces the stock that the technician sent" with scenarios {
  with_server(() => {
    (boss, tom) = open_with_small_packs()
    sent = `"supply_days":30,"on_hand":10`
    answers = [
      `{"directions":"1 daily"}`,
      `{"directions":"1 daily","on_hand":null}`,
      `{"directions":"1 daily","on_hand":30}`,
    ].map(clarification => {
      referral = submit_with(tom, "tabs", "1 od", sent)
      expect referral.text_at("status") == "referred" and not referral.contains(`"supply"`)
      expect referral.int_at("on_hand") == 10
      clarify(boss, referral.text_at("id"), clarification)
    })

    (kept, cleared, replaced) = (answers[0], answers[1], answers[2])
    direct = submit_with(tom, "tabs", "1 daily", sent)
    expect kept.json_at("supply") == direct.json_at("supply")
      and kept.int_at("review.on_hand") == 10
    expect cleared.int_at("supply.packs.0.count") == 2
    expect not cleared.contains("from_on_hand")
      and not cleared.json_at("review").contains("on_hand")
    expect totals(replaced) == "30, 30, 0, 0, 30" and replaced.int_at("review.on_hand") == 30
    expect replaced.json_at("supply.packs") == "[]"

    kill()
    start([])
    for given in answers + [direct] {
      expect given.int_at("on_hand") == 10
      expect tom.get("/calculations/{given.text_at("id")}").body == given.body
    }
  })
}

test "a pharmacist's answer doesn't count stock that may have expired either" with scenarios {
  with_server(() => {
    (boss, tom) = open_with_small_packs()
    id = submit_with(tom, "tabs", "1 od", `"on_hand":100`).text_at("id")
    expiring = product_json("tablet", `{"weight":"5 mg"}`, days_after_opening: 56)
    expect boss.put("/products/tabs", expiring).status() == 200
    given = clarify(boss, id, `{"directions":"1 daily"}`)
    expect given.int_at("review.on_hand") == 100 and totals(given) == "28, 0, 28, 0, 28"
  })
}

fn clarify(client: TestClient, id: Str, body: Str) -> Reply {
  client.post("/referrals/{id}/clarify", body)
}

test "stock has to be sent again once the product's strength has changed" with scenarios {
  with_server(() => {
    (boss, tom) = open_pharmacy()
    expect boss.put("/products/tabs", product_json("tablet", `{"weight":"1 mg"}`)).status() == 201
    ids = [30, 30, 0].map(n => submit_with(tom, "tabs", "5 mg od", "\"on_hand\":{n}").text_at("id"))
    expect boss.put("/products/tabs", product_json("tablet", `{"weight":"5 mg"}`)).status() == 200

    kill()
    start([])
    refused = clarify(boss, ids[0], `{"directions":"5 mg daily"}`)
    expect refused.status() == 422 and refused.text_at("error") == "product_changed"
    expect refused.text_at("message").contains("send on_hand again")
    expect boss.get("/referrals").int_at("referrals.size") == 3

    resent = clarify(boss, ids[0], `{"directions":"5 mg daily","on_hand":6}`)
    expect totals(resent) == "28, 6, 28, 6, 34"
    cleared = clarify(boss, ids[1], `{"directions":"5 mg daily","on_hand":null}`)
    expect cleared.int_at("supply.packs.0.count") == 1
      and cleared.int_at("supply.days_covered") == 28
    expect totals(clarify(boss, ids[2], `{"directions":"5 mg daily"}`)) == "28, 0, 28, 0, 28"
  })
}

test "tablets on hand aren't counted as ml" with scenarios {
  with_server(() => {
    (boss, tom) = open_pharmacy()
    id = submit_with(tom, "pred", "1 od", `"on_hand":10`).text_at("id")
    expect boss.put("/products/pred", product_json("ml")).status() == 200
    expect clarify(boss, id, `{"directions":"5 ml daily"}`).status() == 422
  })
}

test "stock is kept when a product only gains a strength and a new name" with scenarios {
  with_server(() => {
    (boss, tom) = open_pharmacy()
    id = submit_with(tom, "pred", "5 mg daily", `"supply_days":30,"on_hand":10`).text_at("id")
    expect boss.put("/products/pred", product_json("tablet", `{"weight":"5 mg"}`)).status() == 200
    expect totals(clarify(boss, id, `{"directions":"5 mg daily"}`)) == "30, 10, 28, 8, 38"
  })
}

// What a product may be saved as, with the mg in one of its units.
table Saved   | unit: Str | strength: Str                | mg: Int? {
  plain       | "tablet"  | "null"                       | none
  weak        | "tablet"  | `{"weight":"1 mg"}`          | 1
  strong      | "tablet"  | `{"weight":"5 mg"}`          | 5
  respelled   | "tablet"  | `{"weight":"5000 mcg"}`      | 5
  syrup       | "ml"      | `{"weight":"5 mg"}`          | 5
  thin_syrup  | "ml"      | `{"weight":"5 mg","per":5}`  | 1
  thick_syrup | "ml"      | `{"weight":"25 mg","per":5}` | 5
}

// The patient's stock is the product as it was at first, with the first strength that it has had.
fn is_same_stock(history: [Saved]) -> Bool {
  (first, last) = (history[0], history[history.size - 1])
  first.unit == last.unit and history.filter_map(saved => saved.mg).first() == last.mg
}

test "whatever happens to a product, stock is counted just if it's still the same thing"
    with scenarios {
  set_time_limit(120s)
  first = each(Saved.all)
  with_server(() => {
    boss = log_in("boss")
    for second in Saved.all.map(saved => some(saved)) + [none] {  // With none, it's deleted.
      for last in Saved.all {
        code = "{second?.name else "deleted"}-{last.name}"
        var history = List<Saved>(), referrals = List<(Text, Size)>()
        for saving in [some(first), second, some(last)] {
          saved = saving else {
            expect boss.delete("/products/{code}").status() == 204
            continue
          }

          expect boss.put("/products/{code}", product_json(saved.unit, saved.strength)).status()
            < 300
          referrals.push(
            (submit_with(boss, code, "1 od", `"on_hand":10`).text_at("id"), history.size)
          )
          history.push(saved)
        }

        for (id, since) in referrals {
          given = clarify(boss, id, "\{\"directions\":\"1 {last.unit} daily\"}")
          if is_same_stock(history[since..]) {
            expect given.text_at("supply.from_on_hand") == "10"
          } else {
            expect given.status() == 422
          }
        }
      }
    }
  })
}

test "while a strength changes, a clarification never counts the old stock as the new"
    with scenarios {
  with_server(() => {
    (boss, tom) = open_with_small_packs()
    id = submit_with(tom, "tabs", "10 mg od", `"on_hand":30`).text_at("id")
    replies = simulate(only: [], () => tasks.map_index(2, i => {
      if i == 0 {
        clarify(boss, id, `{"directions":"10 mg daily"}`)
      } else {
        boss.put("/products/tabs", product_json("tablet", `{"weight":"10 mg"}`))
      }
    }))

    expect replies[1].status() == 200
    expect replies[0].status() == 422 or replies[0].text_at("supply.strength.weight") == "5 mg"
  })
}

// An earlier build saved this, and it can't be made through the routes any more. It has "mg" as
// advice, "5 mg" as "1 tablet", the tablets "pred", "drops" with two packs named "bottle", and the
// answer of 7 tablets that was given for "5 mg daily for 7 days".
const old_data = embed "../test/old_data/"
const old_answer: [u8] = embed "../test/old_answer.json"

// The last build with no strengths added "ug" and "per kg" to that as advice, and gave three more
// answers: one that counts "50 ug" as 50 tablets, a clarified referral and one that's waiting.
const later_data = embed "../test/later_data/"
const later_answers: [u8] = embed "../test/later_answers.txt"

// This adds an admin, since a scene can't check a password that a real server hashed.
fn with_data(saved: [(Str, [u8])], scenario: fn()) {
  paths = saved.map(file => "data/{file.0}")
  files = List.filled_by(paths.size, at => (paths[at][..], saved[at].1[..]))
  scenarios.run(
    main,
    settings: ["ADMIN_NAME=pam", "ADMIN_PASSWORD=pam password"],
    files: files,
    scenario,
  )
}

test "what an earlier build saved still opens, and its answer is unchanged" with scenarios {
  with_data(old_data, () => {
    pam = log_in("pam")
    _ = expect_unchanged(pam, old_answer)
    expect submit(pam, "drops", "1 qid").text_at("supply.dispensed") == "150"
  })
}

test "a weight that was once given a meaning is referred, and can be deleted" with scenarios {
  with_data(old_data, () => {
    pam = log_in("pam")
    for directions in ["20 mg daily for 5 days", "5 mg daily for 7 days"] {
      expect submit(pam, "pred", directions).text_at("status") == "referred"
    }

    listed = pam.get("/abbreviations?limit=200")
    expect listed.contains(`"shorthand":"mg"`) and listed.contains(`"shorthand":"5 mg"`)
    expect pam.delete("/abbreviations/mg").status() == 204
    expect pam.delete("/abbreviations/5%20mg").status() == 204
    expect not pam.get("/abbreviations?limit=200").contains("mg")
  })
}

// Expects the server to give this answer again, byte for byte, and returns its id.
fn expect_unchanged(client: TestClient, answer: [u8]) -> Text {
  id = json.parse(answer).at("id").text()
  expect client.get("/calculations/{id}").bytes() == answer
  id
}

test "what was saved for '5 mg', 'ug' or 'per kg' is never used, and its answers stand"
    with scenarios {
  with_data(later_data, () => {
    pam = log_in("pam")
    expect pam.put("/products/pred", product_json("tablet", `{"weight":"1 mg"}`)).status() == 200
    for answer in concat([old_answer, "\n", later_answers.trim()]).split('\n') {
      _ = expect_unchanged(pam, answer)
    }

    expect submit(pam, "pred", "5 mg daily for 7 days").text_at("supply.quantity") == "35"
    for directions in ["50 ug daily", "10 tablets per kg daily", "10 mg per kg daily"] {
      expect submit(pam, "pred", directions).text_at("status") == "referred"
    }

    expect pam.put("/abbreviations/%C2%B5g", `{"meanings":[{"advice":"micrograms"}]}`).status()
      == 400
    expect pam.put("/abbreviations/std", `{"meanings":[{"directions":"5 mg"}]}`).status() == 400
    expect pam.delete("/abbreviations/per%20kg").status() == 204
  })
}

test "a referral that an earlier build saved can be clarified with stock on hand" with scenarios {
  with_data(later_data, () => {
    pam = log_in("pam")
    id = pam.get("/referrals").text_at("referrals.0.id")
    given = clarify(pam, id, `{"directions":"3 daily for 2 days","on_hand":4}`)
    expect given.int_at("review.on_hand") == 4 and totals(given) == "6, 4, 28, 26, 2"
  })
}

// The last build that didn't save what stock was counted in. It has the 5 mg tablets "tabs",
// waiting referrals with 30 and with 0 on hand, and a clarified one with 10.
const stock_data = embed "../test/stock_data/"
const stock_answers: [u8] = embed "../test/stock_answers.txt"

test "stock that an earlier build saved with a referral has to be sent again" with scenarios {
  with_data(stock_data, () => {
    pam = log_in("pam")
    ids = stock_answers.trim().split('\n').map(answer => expect_unchanged(pam, answer))
    expect clarify(pam, ids[0], `{"directions":"5 mg daily"}`).status() == 422
    resent = clarify(pam, ids[0], `{"directions":"5 mg daily","on_hand":30}`)
    expect totals(resent) == "28, 28, 0, 0, 30"
    expect totals(clarify(pam, ids[1], `{"directions":"5 mg daily"}`)) == "28, 0, 28, 0, 28"
  })
}

test "a pharmacist clarifies a referral, and the technician then sees its quantity" with scenarios {
  with_server(() => {
    (boss, tom) = open_pharmacy()
    pam = hire(boss, "pam", "pharmacist")
    id = tom.post("/calculations", `{"product":"pred","directions":"1 od","supply_days":56}`)
      .text_at("id")
    expect submit(tom, "pred", "1 daily").status() == 201
    expect tom.get("/referrals").status() == 403
    expect pam.get("/referrals").int_at("referrals.size") == 1
    expect pam.get("/referrals").text_at("referrals.0.id") == id

    expect clarify(tom, id, `{"directions":"1 daily"}`).status() == 403
    unclear = clarify(pam, id, `{"directions":"1 hs"}`)
    expect unclear.status() == 422 and unclear.text_at("doubts.0.reason") == "ambiguous"
    expect clarify(pam, id, `{"directions":"1 daily"}`).status() == 200
    expect clarify(pam, id, `{"directions":"2 daily"}`).status() == 409
    expect pam.get("/referrals").int_at("referrals.size") == 0

    seen = tom.get("/calculations/{id}")
    expect seen.text_at("status") == "clarified" and seen.text_at("supply.quantity") == "56"
    expect seen.text_at("directions") == "1 od" and seen.text_at("review.directions") == "1 daily"
    expect seen.text_at("review.by") == "pam"
  })
}

test "a pharmacist can clear the days that were asked for" with scenarios {
  with_server(() => {
    (boss, tom) = open_pharmacy()
    sent = `{"product":"pred","directions":"1 daily x 5 d","supply_days":7}`
    id = tom.post("/calculations", sent).text_at("id")
    expect clarify(boss, id, `{"directions":"1 daily x 5 d"}`).status() == 422
    cleared = clarify(boss, id, `{"directions":"1 daily x 5 d","supply_days":null}`)
    expect cleared.text_at("supply.quantity") == "5"
  })
}

test "a declined referral has a note and no quantity" with scenarios {
  with_server(() => {
    (boss, tom) = open_pharmacy()
    note = `{"note":"Ask the prescriber."}`
    calculated = submit(tom, "pred", "1 daily").text_at("id")
    expect boss.post("/referrals/{calculated}/decline", note).status() == 409
    expect boss.post("/referrals/missing/decline", note).status() == 404

    id = submit(tom, "pred", "as directed").text_at("id")
    expect boss.post("/referrals/{id}/decline", note).status() == 200
    seen = tom.get("/calculations/{id}")
    expect seen.text_at("status") == "declined" and not seen.contains("quantity")
    expect seen.text_at("review.note") == "Ask the prescriber."
  })
}

test "when pharmacists answer a referral at once, just one answer stands" with scenarios {
  with_server(() => {
    (boss, tom) = open_pharmacy()
    pharmacists = [boss, hire(boss, "pam", "pharmacist"), hire(boss, "pat", "pharmacist")]
    id = submit(tom, "pred", "1 od").text_at("id")
    replies = simulate(only: [], () => tasks.map_index(3, i => {
      clarify(pharmacists[i], id, json.object().put("directions", "{i + 1} daily").finish())
    }))

    expect replies.map(reply => reply.status()).sorted() == [200, 409, 409]
    kept = tom.get("/calculations/{id}").body
    expect replies.any(reply => reply.status() == 200 and reply.body == kept)
  })
}

test "a referral that names a patient can be discarded, and isn't logged" with scenarios {
  with_server(() => {
    (boss, tom) = open_pharmacy()
    since = checkpoint()
    id = submit(tom, "pred", "1 daily for Mrs Ogilvie").text_at("id")
    expect tom.delete("/referrals/{id}").status() == 403
    expect boss.delete("/referrals/{id}").status() == 204
    expect tom.get("/calculations/{id}").status() == 404
    expect boss.delete("/referrals/{submit(tom, "pred", "1 daily").text_at("id")}").status() == 409
    expect since.was_logged(id)
      and not since.was_logged("Ogilvie")
      and not since.was_logged("ogilvie")
  })
}

fn submit_with_key(client: TestClient, i: Int) -> Reply {
  submit(client.with_header("idempotency-key", "key-{i}"), "pred", "1 od")
}

test "whatever fails, an acknowledged referral is kept, and a retry doesn't queue it twice"
    with scenarios {
  with_server(() => {
    (boss, tom) = open_pharmacy()
    replies = simulate(() => tasks.map_index(3, i => submit_with_key(tom, i)))
    queue = boss.get("/referrals")
    for reply in replies {
      if reply.end is :status(201) { expect queue.contains(reply.text_at("id")) }
    }

    retries = tasks.map_index(3, i => submit_with_key(tom, i))
    expect retries.all(reply => reply.status() == 201)
    expect boss.get("/referrals").int_at("referrals.size") == 3
  })
}

// Makes some staff, and sends each route a request that works. The next two tests find the routes
// by themselves, including any that are added later.
fn set_up_staff(name: Str) -> Customer {
  boss = log_in("boss")
  (pharmacist, technician) =
    (hire(boss, "{name}-p", "pharmacist"), hire(boss, "{name}-t", "technician"))
  _ = pharmacist.put("/products/{name}", prednisolone)
  _ = pharmacist.put(
    "/abbreviations/{name}",
    `{"meanings":[{"advice":"with water"},{"directions":"daily"}]}`,
  )
  change =
    json.object().put("password", "{name}-s password").put("new_password", "another password")
  _ = hire(boss, "{name}-s", "technician").post("/password", change.finish())
  _ = submit(technician, name, "1/2 bid x 3 d then 1 daily")
  _ = submit_with(technician, name, "1 daily", `"on_hand":10`)
  ids = ["1 od", "1 hs", "1-2 daily"].map(text => submit(technician, name, text).text_at("id"))
  _ = clarify(pharmacist, ids[0], `{"directions":"1 daily"}`)
  _ = pharmacist.post("/referrals/{ids[1]}/decline", `{"note":"unclear"}`)
  Customer {
    people: [boss, pharmacist, technician],
    refused: [
      (pharmacist, "/staff/*"),
      (
        technician,
        "/* except /calculations/* /products/* /abbreviations/* /login /logout /password /healthz",
      ),
      (technician, "POST PUT PATCH DELETE /products/* /abbreviations/*"),
    ],
  }
}

test "each route refuses strangers, and the roles that may not use it" with scenarios {
  set_time_limit(5m)
  access_test.run(with_server, set_up_staff, [:shared("/*")])
}

test "no sequence of requests breaks a rule" (seed: request_search.Seed) with scenarios {
  request_search.run(with_server, seed, set_up_staff)
}
