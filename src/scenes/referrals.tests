// Listing, answering and discarding referrals.
import json
import tasks
import server/scenarios { Reply, TestClient, checkpoint }
import ../main { with_server }
import ./pharmacy { clarify, hire, open_pharmacy, submit }

test "a pharmacist clarifies a referral, and the technician then sees its quantity" with scenarios {
  with_server(() => {
    (boss, tom) = open_pharmacy()
    pam = hire(boss, "pam", "pharmacist")
    id = tom.post("/calculations", `{"product":"pred","directions":"1 od","supply_days":56}`)
      .text_at("id")
    expect submit(tom, "pred", "1 daily").status() == 201
    expect tom.get("/referrals").status() == 403
    expect pam.get("/referrals").int_at("referrals.size") == 1
    expect pam.get("/referrals").text_at("referrals.0.id") == id

    expect clarify(tom, id, `{"directions":"1 daily"}`).status() == 403
    unclear = clarify(pam, id, `{"directions":"1 hs"}`)
    expect unclear.status() == 422 and unclear.text_at("doubts.0.reason") == "ambiguous"
    expect clarify(pam, id, `{"directions":"1 daily"}`).status() == 200
    expect clarify(pam, id, `{"directions":"2 daily"}`).status() == 409
    expect pam.get("/referrals").int_at("referrals.size") == 0

    seen = tom.get("/calculations/{id}")
    expect seen.text_at("status") == "clarified" and seen.text_at("supply.quantity") == "56"
    expect seen.text_at("directions") == "1 od" and seen.text_at("review.directions") == "1 daily"
    expect seen.text_at("review.by") == "pam"
  })
}

test "a pharmacist can clear the days that were asked for" with scenarios {
  with_server(() => {
    (boss, tom) = open_pharmacy()
    sent = `{"product":"pred","directions":"1 daily x 5 d","supply_days":7}`
    id = tom.post("/calculations", sent).text_at("id")
    expect clarify(boss, id, `{"directions":"1 daily x 5 d"}`).status() == 422
    cleared = clarify(boss, id, `{"directions":"1 daily x 5 d","supply_days":null}`)
    expect cleared.text_at("supply.quantity") == "5"
  })
}

test "a declined referral has a note and no quantity" with scenarios {
  with_server(() => {
    (boss, tom) = open_pharmacy()
    note = `{"note":"Ask the prescriber."}`
    calculated = submit(tom, "pred", "1 daily").text_at("id")
    expect boss.post("/referrals/{calculated}/decline", note).status() == 409
    expect boss.post("/referrals/missing/decline", note).status() == 404

    id = submit(tom, "pred", "as directed").text_at("id")
    expect boss.post("/referrals/{id}/decline", note).status() == 200
    seen = tom.get("/calculations/{id}")
    expect seen.text_at("status") == "declined" and not seen.contains("quantity")
    expect seen.text_at("review.note") == "Ask the prescriber."
  })
}

test "when pharmacists answer a referral at once, just one answer stands" with scenarios {
  with_server(() => {
    (boss, tom) = open_pharmacy()
    pharmacists = [boss, hire(boss, "pam", "pharmacist"), hire(boss, "pat", "pharmacist")]
    id = submit(tom, "pred", "1 od").text_at("id")
    replies = simulate(only: [], () => tasks.map_index(3, i => {
      clarify(pharmacists[i], id, json.object().put("directions", "{i + 1} daily").finish())
    }))

    expect replies.map(reply => reply.status()).sorted() == [200, 409, 409]
    kept = tom.get("/calculations/{id}").body
    expect replies.any(reply => reply.status() == 200 and reply.body == kept)
  })
}

test "a referral that names a patient can be discarded, and isn't logged" with scenarios {
  with_server(() => {
    (boss, tom) = open_pharmacy()
    since = checkpoint()
    id = submit(tom, "pred", "1 daily for Mrs Ogilvie").text_at("id")
    expect tom.delete("/referrals/{id}").status() == 403
    expect boss.delete("/referrals/{id}").status() == 204
    expect tom.get("/calculations/{id}").status() == 404
    expect boss.delete("/referrals/{submit(tom, "pred", "1 daily").text_at("id")}").status() == 409
    expect since.was_logged(id)
      and not since.was_logged("Ogilvie")
      and not since.was_logged("ogilvie")
  })
}

fn submit_with_key(client: TestClient, i: Int) -> Reply {
  submit(client.with_header("idempotency-key", "key-{i}"), "pred", "1 od")
}

test "whatever fails, an acknowledged referral is kept, and a retry doesn't queue it twice"
    with scenarios {
  with_server(() => {
    (boss, tom) = open_pharmacy()
    replies = simulate(() => tasks.map_index(3, i => submit_with_key(tom, i)))
    queue = boss.get("/referrals")
    for reply in replies {
      if reply.end is :status(201) { expect queue.contains(reply.text_at("id")) }
    }

    retries = tasks.map_index(3, i => submit_with_key(tom, i))
    expect retries.all(reply => reply.status() == 201)
    expect boss.get("/referrals").int_at("referrals.size") == 3
  })
}

test "referrals are listed a page at a time, from the one that has waited longest" with scenarios {
  with_server(() => {
    (boss, tom) = open_pharmacy()
    for dose in 1..=3 {
      expect submit(tom, "pred", "{dose} od").text_at("status") == "referred"
    }

    first = boss.get("/referrals?limit=2")
    expect first.int_at("referrals.size") == 2
    expect first.text_at("referrals.0.directions") == "1 od"
    expect first.text_at("referrals.1.directions") == "2 od"

    last = boss.get("/referrals?limit=2&from={first.text_at("next")}")
    expect last.int_at("referrals.size") == 1 and last.text_at("referrals.0.directions") == "3 od"
    expect not last.contains(`"next"`)

    expect boss.get("/referrals?limit=200").int_at("referrals.size") == 3
    for limit in [0, 201] { expect boss.get("/referrals?limit={limit}").status() == 400 }
  })
}
