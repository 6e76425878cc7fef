// Submitting directions, and the answers that they get.
import server/scenarios { kill, start }
import ../main { with_server }
import ./pharmacy { open_pharmacy, open_with_small_packs, submit, submit_with }

test "the spec's example gets a reading, a schedule, the days covered and its packs"
    with scenarios {
  with_server(() => {
    (_, tom) = open_pharmacy()
    reply = submit(tom, "pred", "two tablets twice daily for five days, then one daily")
    expect reply.status() == 201 and reply.text_at("status") == "calculated"
    expect reply.text_at("submitted.by") == "tom"
    expect reply.text_at("supply.reading")
      == "2 tablets twice a day for 5 days, then 1 tablet once a day"
    expect reply.text_at("supply.quantity") == "43" and reply.text_at("supply.dispensed") == "50"
    expect reply.text_at("supply.waste") == "7" and reply.int_at("supply.days_covered") == 35
    expect reply.json_at("supply.packs") == `[{"name":"box of 50","holds":50,"count":1}]`
    expect reply.int_at("supply.schedule.size") == 28
    expect reply.json_at("supply.schedule.4")
      == `{"day":5,"total":"4","doses":[{"amount":"2"},{"amount":"2"}]}`
    expect reply.json_at("supply.schedule.5") == `{"day":6,"total":"1","doses":[{"amount":"1"}]}`
  })
}

test "the answer says when to open each bottle, and when it expires" with scenarios {
  with_server(() => {
    (boss, tom) = open_pharmacy()
    drops = `{"name":"Latanoprost","unit":"drop","site":"eye","days_after_opening":28,"packs":[{"name":"2.5 ml","holds":80}]}`
    expect boss.put("/products/lat", drops).status() == 201
    reply =
      tom.post("/calculations", `{"product":"lat","directions":"1 gtt ou qhs","supply_days":30}`)
    expect reply.text_at("supply.quantity") == "60" and reply.int_at("supply.days_covered") == 56
    expect reply.int_at("supply.packs.0.count") == 2
    expect reply.json_at("supply.openings.0")
      == `{"pack":"2.5 ml","open_on_day":1,"use_by_day":28,"used":"56"}`
    expect reply.json_at("supply.openings.1")
      == `{"pack":"2.5 ml","open_on_day":29,"use_by_day":56,"used":"4"}`
    expect reply.json_at("supply.schedule.0.doses")
      == `[{"amount":"1","time":"night","place":{"side":"each","site":"eye"}}]`
  })
}

test "packs of several sizes are each counted, from the largest" with scenarios {
  with_server(() => {
    (_, tom) = open_pharmacy()
    reply = submit(tom, "pred", "1 1/2 daily x 69 d")
    expect reply.text_at("supply.quantity") == "103 1/2"
    expect reply.text_at("supply.dispensed") == "106" and reply.text_at("supply.waste") == "2 1/2"
    expect reply.json_at("supply.packs")
      == `[{"name":"box of 50","holds":50,"count":1},{"name":"box of 28","holds":28,"count":2}]`
  })
}

test "doubtful directions are referred, with no quantity" with scenarios {
  with_server(() => {
    (_, tom) = open_pharmacy()
    for (directions, reason) in [("1 od", "ambiguous"), ("1 daily ud", "unknown_word")] {
      reply = submit(tom, "pred", directions)
      expect reply.status() == 201 and reply.text_at("status") == "referred"
      expect reply.text_at("doubts.0.reason") == reason and not reply.contains("quantity")
    }
  })
}

test "an unknown product, or a patient's details, are refused" with scenarios {
  with_server(() => {
    (_, tom) = open_pharmacy()
    expect submit(tom, "other", "1 daily").text_at("error") == "unknown_product"
    with_patient = `{"product":"pred","directions":"1 daily","patient":"Ann"}`
    expect tom.post("/calculations", with_patient).status() == 400
  })
}

test "an answer outlasts a crash, and changes to its product and abbreviations" with scenarios {
  with_server(() => {
    (boss, tom) = open_pharmacy()
    given = submit(tom, "pred", "1/2 bid x 7 days")
    expect boss.delete("/products/pred").status() == 204
    expect boss.put("/abbreviations/bid", `{"meanings":[{"directions":"daily"}]}`).status() == 200

    kill()
    start([])
    expect tom.get("/calculations/{given.text_at("id")}").body == given.body
  })
}

test "a supply is for 1 to 730 days" with scenarios {
  with_server(() => {
    (_, tom) = open_with_small_packs()
    most = submit_with(tom, "tabs", "1 daily", `"supply_days":730`)
    expect most.text_at("supply.quantity") == "730" and most.text_at("supply.dispensed") == "756"
    expect most.int_at("supply.days_covered") == 756
    for days in [0, 731] {
      expect submit_with(tom, "tabs", "1 daily", "\"supply_days\":{days}").status() == 400
    }
  })
}

test "directions have 1 to 2,000 bytes" with scenarios {
  with_server(() => {
    (_, tom) = open_with_small_packs()
    expect submit(tom, "tabs", "1 daily".pad_end(2_000)).text_at("supply.quantity") == "28"
    expect submit(tom, "tabs", "1 daily".pad_end(2_001)).status() == 400
    expect submit(tom, "tabs", "").status() == 400
  })
}
