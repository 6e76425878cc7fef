// Doses by weight, and changes to the strength that they were calculated with.
import tasks
import server/scenarios { kill, start }
import ../main { with_server }
import ./pharmacy { clarify, open_pharmacy, product_json, submit }

test "a taper by weight gets its tablets and packs, and reads as it was prescribed" with scenarios {
  with_server(() => {
    (boss, tom) = open_pharmacy()
    tablets = product_json("tablet", `{"weight":"5 mg"}`, split: :halves)
    expect boss.put("/products/pred", tablets).status() == 200
    reply = submit(
      tom,
      "pred",
      "40 mg daily for 5 days, then 7.5 mg daily for 3 days, then 1 tablet daily for 2 days",
    )
    expect reply.text_at("supply.reading")
      == "40 mg (8 tablets) once a day for 5 days, then 7.5 mg (1 1/2 tablets) once a day for 3 days, then 1 tablet once a day for 2 days"
    expect reply.text_at("supply.quantity") == "46 1/2" and reply.text_at("supply.waste") == "9 1/2"
    expect reply.int_at("supply.packs.0.count") == 2
    expect reply.json_at("supply.schedule.5")
      == `{"day":6,"total":"1 1/2","doses":[{"amount":"1 1/2"}]}`
  })
}

test "an answer keeps the strength that it was calculated with" with scenarios {
  with_server(() => {
    (boss, tom) = open_pharmacy()
    referral = submit(tom, "pred", "20 mg daily for 5 days")
    expect referral.text_at("status") == "referred"
    id = referral.text_at("id")

    expect boss.put("/products/pred", product_json("tablet", `{"weight":"5 mg"}`)).status() == 200
    given = clarify(boss, id, `{"directions":"20 mg daily for 5 days"}`)
    expect given.text_at("supply.quantity") == "20"
    expect given.text_at("supply.strength.weight") == "5 mg"

    expect boss.put("/products/pred", product_json("tablet", `{"weight":"10 mg"}`)).status() == 200
    kill()
    start([])
    expect tom.get("/calculations/{id}").body == given.body
    expect submit(tom, "pred", "20 mg daily for 5 days").text_at("supply.quantity") == "10"
  })
}

test "while a strength changes, each answer agrees with the one that it shows" with scenarios {
  with_server(() => {
    (boss, tom) = open_pharmacy()
    expect boss.put("/products/pred", product_json("tablet", `{"weight":"5 mg"}`)).status() == 200
    replies = simulate(only: [], () => tasks.map_index(3, i => {
      if i == 1 {
        boss.put("/products/pred", product_json("tablet", `{"weight":"10 mg"}`))
      } else {
        submit(tom, "pred", "20 mg daily for 5 days")
      }
    }))

    expect replies[1].status() == 200
    for reply in [replies[0], replies[2]] {
      expect (reply.text_at("supply.strength.weight"), reply.text_at("supply.quantity")) is (
        "5 mg",
        "20",
      ) | ("10 mg", "10")
    }
  })
}
