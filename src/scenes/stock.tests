// Stock on hand, as a technician sends it and as a clarification keeps it.
import tasks
import server/scenarios { kill, start }
import ../main { with_server }
import ./pharmacy {
  clarify, log_in, open_pharmacy, open_with_small_packs, product_json, submit, submit_with, totals,
}

test "a patient who has 10 of 30 tablets gets one pack and not two" with scenarios {
  with_server(() => {
    (_, tom) = open_with_small_packs()
    ten = submit_with(tom, "tabs", "1 daily", `"supply_days":30,"on_hand":10`)
    expect ten.int_at("on_hand") == 10 and totals(ten) == "30, 10, 28, 8, 38"
    expect ten.json_at("supply.packs") == `[{"name":"pack","holds":28,"count":1}]`
    expect ten.json_at("supply.openings") == `[{"pack":"pack","open_on_day":11,"used":"20"}]`

    unsaid = submit_with(tom, "tabs", "1 daily", `"supply_days":30`)
    expect unsaid.int_at("supply.packs.0.count") == 2 and unsaid.text_at("supply.waste") == "26"
    expect unsaid.json_at("supply.schedule") == ten.json_at("supply.schedule")
    null = submit_with(tom, "tabs", "1 daily", `"supply_days":30,"on_hand":null`)
    expect null.json_at("supply") == unsaid.json_at("supply")
    expect not unsaid.contains("on_hand") and not null.contains("on_hand")

    zero = submit_with(tom, "tabs", "1 daily", `"supply_days":30,"on_hand":0`)
    expect zero.int_at("on_hand") == 0 and totals(zero) == "30, 0, 56, 26, 56"
    expect zero.json_at("supply.packs") == unsaid.json_at("supply.packs")
  })
}

test "the waste is what the new packs hold beyond the part that they supply" with scenarios {
  with_server(() => {
    (_, tom) = open_with_small_packs()
    seven = submit_with(tom, "caps", "1 tds for 7 days", `"on_hand":7`)
    expect totals(seven) == "21, 7, 15, 1, 7"
    expect seven.json_at("supply.openings") == `[{"pack":"15","open_on_day":3,"used":"14"}]`

    five = submit_with(tom, "caps", "1 tds for 7 days", `"on_hand":5`)
    expect totals(five) == "21, 5, 21, 5, 7"
    expect five.json_at("supply.openings") == `[{"pack":"21","open_on_day":2,"used":"16"}]`

    halves = submit_with(tom, "tabs", "7.5 mg daily for 5 days", `"on_hand":4`)
    expect totals(halves) == "7 1/2, 4, 28, 24 1/2, 5"
    expect halves.json_at("supply.openings") == `[{"pack":"pack","open_on_day":3,"used":"3 1/2"}]`
  })
}

test "a patient who has enough gets no packs" with scenarios {
  with_server(() => {
    (boss, tom) = open_with_small_packs()
    expect boss.put("/products/syrup", product_json("ml")).status() == 201
    for (product, directions, on_hand, expected) in [
      ("caps", "1 tds for 7 days", 21, "21, 21, 0, 0, 7"),
      ("caps", "1 tds for 7 days", 40, "21, 21, 0, 0, 7"),
      ("tabs", "2 daily", 75, "56, 56, 0, 0, 37"),
      ("tabs", "7.5 mg daily for 5 days", 100_000, "7 1/2, 7 1/2, 0, 0, 5"),
      ("syrup", "2.5 ml daily for 3 days", 8, "7.5, 7.5, 0, 0, 3"),
    ] {
      reply = submit_with(tom, product, directions, "\"on_hand\":{on_hand}")
      expect reply.int_at("on_hand") == on_hand and totals(reply) == expected
      expect reply.json_at("supply.packs") == "[]" and reply.json_at("supply.openings") == "[]"
    }
  })
}

const bad_stocks: List<Text> = ["-1", "2.5", "100001", `"10"`, "true", "[10]"]

test "stock on hand has to be a whole number from 0 to 100,000" with scenarios {
  with_server(() => {
    (boss, tom) = open_pharmacy()
    id = submit(tom, "pred", "1 od").text_at("id")
    for bad in bad_stocks {
      expect submit_with(tom, "pred", "1 daily", "\"on_hand\":{bad}").status() == 400
      clarification = `{"directions":"1 daily","on_hand":BAD}`.replace("BAD", bad)
      expect clarify(boss, id, clarification).status() == 400
    }

    expect tom.get("/calculations/{id}").text_at("status") == "referred"
  })
}

test "a pharmacist keeps, clears or replaces the stock that the technician sent" with scenarios {
  with_server(() => {
    (boss, tom) = open_with_small_packs()
    sent = `"supply_days":30,"on_hand":10`
    answers = [
      `{"directions":"1 daily"}`,
      `{"directions":"1 daily","on_hand":null}`,
      `{"directions":"1 daily","on_hand":30}`,
    ].map(clarification => {
      referral = submit_with(tom, "tabs", "1 od", sent)
      expect referral.text_at("status") == "referred" and not referral.contains(`"supply"`)
      expect referral.int_at("on_hand") == 10
      clarify(boss, referral.text_at("id"), clarification)
    })

    (kept, cleared, replaced) = (answers[0], answers[1], answers[2])
    direct = submit_with(tom, "tabs", "1 daily", sent)
    expect kept.json_at("supply") == direct.json_at("supply")
      and kept.int_at("review.on_hand") == 10
    expect cleared.int_at("supply.packs.0.count") == 2
    expect not cleared.contains("from_on_hand")
      and not cleared.json_at("review").contains("on_hand")
    expect totals(replaced) == "30, 30, 0, 0, 30" and replaced.int_at("review.on_hand") == 30
    expect replaced.json_at("supply.packs") == "[]"

    kill()
    start([])
    for given in answers + [direct] {
      expect given.int_at("on_hand") == 10
      expect tom.get("/calculations/{given.text_at("id")}").body == given.body
    }
  })
}

test "a pharmacist's answer doesn't count stock that may have expired either" with scenarios {
  with_server(() => {
    (boss, tom) = open_with_small_packs()
    id = submit_with(tom, "tabs", "1 od", `"on_hand":100`).text_at("id")
    expiring = product_json("tablet", `{"weight":"5 mg"}`, days_after_opening: 56)
    expect boss.put("/products/tabs", expiring).status() == 200
    given = clarify(boss, id, `{"directions":"1 daily"}`)
    expect given.int_at("review.on_hand") == 100 and totals(given) == "28, 0, 28, 0, 28"
  })
}

test "stock has to be sent again once the product's strength has changed" with scenarios {
  with_server(() => {
    (boss, tom) = open_pharmacy()
    expect boss.put("/products/tabs", product_json("tablet", `{"weight":"1 mg"}`)).status() == 201
    ids = [30, 30, 0].map(n => submit_with(tom, "tabs", "5 mg od", "\"on_hand\":{n}").text_at("id"))
    expect boss.put("/products/tabs", product_json("tablet", `{"weight":"5 mg"}`)).status() == 200

    kill()
    start([])
    refused = clarify(boss, ids[0], `{"directions":"5 mg daily"}`)
    expect refused.status() == 422 and refused.text_at("error") == "product_changed"
    expect refused.text_at("message").contains("send on_hand again")
    expect boss.get("/referrals").int_at("referrals.size") == 3

    resent = clarify(boss, ids[0], `{"directions":"5 mg daily","on_hand":6}`)
    expect totals(resent) == "28, 6, 28, 6, 34"
    cleared = clarify(boss, ids[1], `{"directions":"5 mg daily","on_hand":null}`)
    expect cleared.int_at("supply.packs.0.count") == 1
      and cleared.int_at("supply.days_covered") == 28
    expect totals(clarify(boss, ids[2], `{"directions":"5 mg daily"}`)) == "28, 0, 28, 0, 28"
  })
}

test "tablets on hand aren't counted as ml" with scenarios {
  with_server(() => {
    (boss, tom) = open_pharmacy()
    id = submit_with(tom, "pred", "1 od", `"on_hand":10`).text_at("id")
    expect boss.put("/products/pred", product_json("ml")).status() == 200
    expect clarify(boss, id, `{"directions":"5 ml daily"}`).status() == 422
  })
}

test "stock is kept when a product only gains a strength and a new name" with scenarios {
  with_server(() => {
    (boss, tom) = open_pharmacy()
    id = submit_with(tom, "pred", "5 mg daily", `"supply_days":30,"on_hand":10`).text_at("id")
    expect boss.put("/products/pred", product_json("tablet", `{"weight":"5 mg"}`)).status() == 200
    expect totals(clarify(boss, id, `{"directions":"5 mg daily"}`)) == "30, 10, 28, 8, 38"
  })
}

// What a product may be saved as, with the mg in one of its units.
table Version | unit: Str | strength: Str                | mg: Int? {
  plain       | "tablet"  | "null"                       | none
  weak        | "tablet"  | `{"weight":"1 mg"}`          | 1
  strong      | "tablet"  | `{"weight":"5 mg"}`          | 5
  respelled   | "tablet"  | `{"weight":"5000 mcg"}`      | 5
  syrup       | "ml"      | `{"weight":"5 mg"}`          | 5
  thin_syrup  | "ml"      | `{"weight":"5 mg","per":5}`  | 1
  thick_syrup | "ml"      | `{"weight":"25 mg","per":5}` | 5
}

// The patient's stock is the product as it was at first, with the first strength that it has had.
fn is_same_stock(history: [Version]) -> Bool {
  (first, last) = (history[0], history[history.size - 1])
  first.unit == last.unit and history.filter_map(saved => saved.mg).first() == last.mg
}

test "whatever happens to a product, stock is counted just if it's still the same thing"
    with scenarios {
  set_time_limit(120s)
  first = each(Version.all)
  with_server(() => {
    boss = log_in("boss")
    for second in Version.all.map(saved => some(saved)) + [none] {  // With none, it's deleted.
      for last in Version.all {
        code = "{second?.name else "deleted"}-{last.name}"
        var history = List<Version>(), referrals = List<(Text, Size)>()
        for saving in [some(first), second, some(last)] {
          saved = saving else {
            expect boss.delete("/products/{code}").status() == 204
            continue
          }

          expect boss.put("/products/{code}", product_json(saved.unit, saved.strength)).status()
            < 300
          referrals.push(
            (submit_with(boss, code, "1 od", `"on_hand":10`).text_at("id"), history.size)
          )
          history.push(saved)
        }

        for (id, since) in referrals {
          given = clarify(boss, id, "\{\"directions\":\"1 {last.unit} daily\"}")
          if is_same_stock(history[since..]) {
            expect given.text_at("supply.from_on_hand") == "10"
          } else {
            expect given.status() == 422
          }
        }
      }
    }
  })
}

test "while a strength changes, a clarification never counts the old stock as the new"
    with scenarios {
  with_server(() => {
    (boss, tom) = open_with_small_packs()
    id = submit_with(tom, "tabs", "10 mg od", `"on_hand":30`).text_at("id")
    replies = simulate(only: [], () => tasks.map_index(2, i => {
      if i == 0 {
        clarify(boss, id, `{"directions":"10 mg daily"}`)
      } else {
        boss.put("/products/tabs", product_json("tablet", `{"weight":"10 mg"}`))
      }
    }))

    expect replies[1].status() == 200
    expect replies[0].status() == 422 or replies[0].text_at("supply.strength.weight") == "5 mg"
  })
}

test "a deleted product, then changed stock, is reported ahead of any doubt" with scenarios {
  with_server(() => {
    (boss, tom) = open_with_small_packs()
    ids = [10, 10, 0].map(n => submit_with(tom, "tabs", "1 od", "\"on_hand\":{n}").text_at("id"))
    expect boss.delete("/products/tabs").status() == 204
    for id in [ids[0], ids[2]] {
      gone = clarify(boss, id, `{"directions":"1 daily"}`)
      expect gone.status() == 422 and gone.text_at("error") == "unknown_product"
    }

    expect boss.post("/referrals/{ids[1]}/decline", `{"note":"withdrawn"}`).status() == 200

    expect boss.put("/products/tabs", product_json("tablet", `{"weight":"10 mg"}`)).status() == 201
    changed = clarify(boss, ids[0], `{"directions":"1 od"}`)
    expect changed.status() == 422 and changed.text_at("error") == "product_changed"
    doubtful = clarify(boss, ids[0], `{"directions":"1 od","on_hand":10}`)
    expect doubtful.status() == 422 and doubtful.text_at("error") == "still_doubtful"
  })
}
