// Saving, listing and removing abbreviations.
import server/scenarios { kill, start }
import ../main { with_server }
import ./pharmacy { hire, log_in, open_pharmacy, submit }

test "pharmacists maintain the abbreviations, and a restart doesn't bring one back" with scenarios {
  with_server(() => {
    boss = log_in("boss")
    tom = hire(boss, "tom", "technician")
    five_days = `{"meanings":[{"directions":"5 days"}]}`
    expect tom.put("/abbreviations/5%2F7", five_days).status() == 403
    expect boss.put("/abbreviations/5%2F7", five_days).status() == 201
    expect boss.put("/abbreviations/Q.D.S.", five_days).status() == 200
    expect boss.put("/abbreviations/daily", five_days).text_at("error") == "already_plain"
    expect tom.delete("/abbreviations/tds").status() == 403
    expect boss.delete("/abbreviations/tds").status() == 204
    expect boss.delete("/abbreviations/tds").status() == 404

    kill()
    start([])
    listed = tom.get("/abbreviations?limit=200")
    expect listed.text_at("abbreviations.0.shorthand") == "5/7"
    expect listed.contains("tid") and not listed.contains("tds")
  })
}

test "a weight can't be given a meaning" with scenarios {
  with_server(() => {
    (boss, tom) = open_pharmacy()
    one_tablet = `{"meanings":[{"directions":"1 tablet"}]}`
    expect boss.put("/abbreviations/mg", `{"meanings":[{"advice":"mg"}]}`).status() == 400
    expect boss.put("/abbreviations/5%20mg", one_tablet).status() == 400
    expect boss.put("/abbreviations/500MCG", one_tablet).status() == 400

    five_days = `{"meanings":[{"directions":"for 5 days"}]}`
    expect boss.put("/abbreviations/5%2F7", five_days).status() == 201
    expect submit(tom, "pred", "1 tds 5/7").text_at("supply.quantity") == "15"
  })
}
