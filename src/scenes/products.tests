// Saving, listing and removing products.
import server/scenarios { anonymous, kill, start }
import ../main { with_server }
import ./pharmacy { hire, log_in, open_pharmacy, prednisolone, product_json, submit }

test "a saved product survives a crash" with scenarios {
  with_server(() => {
    boss = log_in("boss")
    expect anonymous().put("/products/pred", prednisolone).status() == 401
    expect boss.put("/products/pred", prednisolone).status() == 201

    kill()
    start([])
    expect boss.put("/products/pred", prednisolone).status() == 200
  })
}

test "a product that makes no sense is refused" with scenarios {
  with_server(() => {
    boss = log_in("boss")
    for (good, bad) in [
      (`"tablet"`, `"capsule"`),
      (`"holds": 28`, `"holds": 0`),
      (`"split": "halves"`, `"days_after_opening": 0`),
      (`"split"`, `"splits"`),
    ] {
      expect boss.put("/products/pred", prednisolone.replace(good, bad)).status() == 400
    }

    expect boss.put("/products/pred", `{"name":"a","unit":"ml","packs":[]}`).status() == 400
  })
}

test "a product whose packs can't be told apart is refused" with scenarios {
  with_server(() => {
    boss = log_in("boss")
    alike = `{"name":"Drops","unit":"drop","packs":[{"name":"Bottle","holds":100},{"name":"bottle ","holds":50}]}`
    expect boss.put("/products/drops", alike).status() == 400
    expect boss.get("/products/drops").status() == 404

    apart = alike.replace("Bottle", "large bottle").replace("bottle ", "small bottle")
    expect boss.put("/products/drops", apart).status() == 201
  })
}

test "technicians read the products, and only pharmacists remove them" with scenarios {
  with_server(() => {
    boss = log_in("boss")
    tom = hire(boss, "tom", "technician")
    for code in ["a", "b"] {
      expect boss.put("/products/{code}", prednisolone).status() == 201
    }

    first = tom.get("/products?limit=1")
    expect first.text_at("products.0.code") == "a"
    expect tom.get("/products?from={first.text_at("next")}").text_at("products.0.code") == "b"
    expect tom.get("/products/a").int_at("packs.1.holds") == 50

    expect tom.delete("/products/a").status() == 403
    expect boss.delete("/products/a").status() == 204
    expect boss.delete("/products/a").status() == 404 and tom.get("/products/a").status() == 404
  })
}

test "a strength is listed with its product, and with each answer for it" with scenarios {
  with_server(() => {
    (boss, tom) = open_pharmacy()
    strength = `{"weight":"125 mg","per":5}`
    expect tom.put("/products/a", product_json("ml", strength)).status() == 403
    expect boss.put("/products/a", product_json("ml", strength)).status() == 201
    expect tom.get("/products/a").json_at("strength") == strength
    expect tom.get("/products").json_at("products.0.strength") == strength
    expect submit(tom, "a", "5 ml daily").json_at("supply.strength") == strength
    expect not submit(tom, "pred", "1 daily").contains("strength")

    saved = boss.put("/products/b", product_json("tablet", `{"weight":"0.125MG"}`))
    expect saved.json_at("strength") == `{"weight":"0.125 mg","per":1}`
  })
}

test "a strength that makes no sense is refused" with scenarios {
  with_server(() => {
    boss = log_in("boss")
    for (unit, strength) in [
      ("tablet", `{"weight":"0 mg"}`),
      ("tablet", `{"weight":"5"}`),
      ("tablet", `{"weight":5}`),
      ("tablet", `{"weight":"5 ml"}`),
      ("tablet", `{"weight":"5 ug"}`),
      ("tablet", `{"weight":"5 mg","per":5}`),
      ("tablet", `{"per":1}`),
      ("drop", `{"weight":"5 mg","per":2}`),
      ("ml", `{"weight":"125 mg","per":0}`),
      ("ml", `{"weight":"125 mg","per":2.5}`),
      ("ml", `{"weight":"125 mg","per":1001}`),
      ("ml", `{"weight":"125 mg","in":5}`),
      ("patch", `{"weight":"5 mg"}`),
      ("unit", `{"weight":"5 mg"}`),
    ] {
      expect boss.put("/products/a", product_json(unit, strength)).status() == 400
    }

    expect boss.put("/products/a", product_json("ml", `{"weight":"1 g","per":1000}`)).status()
      == 201
  })
}
