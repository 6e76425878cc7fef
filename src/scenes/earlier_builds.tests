// Opens the samples of what earlier builds saved, which can't be made through the routes any more.
import json
import server/scenarios { TestClient }
import ../main { with_data }
import ./pharmacy { clarify, log_in, product_json, submit, totals }

// From the last build that let two packs share a name, and a weight be shorthand. It has "mg" as
// advice, "5 mg" as "1 tablet", the tablets "pred", "drops" with two packs named "bottle", and the
// answer of 7 tablets that was given for "5 mg daily for 7 days".
const before_distinct_packs = embed "../../test/earlier_builds/before_distinct_packs/data/"

const answer_before_distinct_packs: [u8] =
  embed "../../test/earlier_builds/before_distinct_packs/answers.txt"

// The last build with no strengths added "ug" and "per kg" to that as advice, and gave three more
// answers: one that counts "50 ug" as 50 tablets, a clarified referral and one that's waiting.
const before_strengths = embed "../../test/earlier_builds/before_strengths/data/"

const answers_before_strengths: [u8] =
  embed "../../test/earlier_builds/before_strengths/answers.txt"

// From the last build that didn't save a `stock.Basis` with each submission. It has the 5 mg
// tablets "tabs", waiting referrals with 30 and with 0 on hand, and a clarified one with 10.
const before_stock_basis = embed "../../test/earlier_builds/before_stock_basis/data/"

const answers_before_stock_basis: [u8] =
  embed "../../test/earlier_builds/before_stock_basis/answers.txt"

// Expects the server to give this answer again, byte for byte, and returns its id.
fn expect_unchanged(client: TestClient, answer: [u8]) -> Text {
  id = json.parse(answer).at("id").text()
  expect client.get("/calculations/{id}").bytes() == answer
  id
}

test "what an earlier build saved still opens, and its answer is unchanged" with scenarios {
  with_data(before_distinct_packs, () => {
    pam = log_in("pam")
    _ = expect_unchanged(pam, answer_before_distinct_packs)
    expect submit(pam, "drops", "1 qid").text_at("supply.dispensed") == "150"
  })
}

test "a weight that was once given a meaning is referred, and can be deleted" with scenarios {
  with_data(before_distinct_packs, () => {
    pam = log_in("pam")
    for directions in ["20 mg daily for 5 days", "5 mg daily for 7 days"] {
      expect submit(pam, "pred", directions).text_at("status") == "referred"
    }

    listed = pam.get("/abbreviations?limit=200")
    expect listed.contains(`"shorthand":"mg"`) and listed.contains(`"shorthand":"5 mg"`)
    expect pam.delete("/abbreviations/mg").status() == 204
    expect pam.delete("/abbreviations/5%20mg").status() == 204
    expect not pam.get("/abbreviations?limit=200").contains("mg")
  })
}

test "what was saved for '5 mg', 'ug' or 'per kg' is never used, and its answers stand"
    with scenarios {
  with_data(before_strengths, () => {
    pam = log_in("pam")
    expect pam.put("/products/pred", product_json("tablet", `{"weight":"1 mg"}`)).status() == 200
    _ = expect_unchanged(pam, answer_before_distinct_packs)
    for answer in answers_before_strengths.trim().split('\n') { _ = expect_unchanged(pam, answer) }
    expect submit(pam, "pred", "5 mg daily for 7 days").text_at("supply.quantity") == "35"
    for directions in ["50 ug daily", "10 tablets per kg daily", "10 mg per kg daily"] {
      expect submit(pam, "pred", directions).text_at("status") == "referred"
    }

    expect pam.put("/abbreviations/%C2%B5g", `{"meanings":[{"advice":"micrograms"}]}`).status()
      == 400
    expect pam.put("/abbreviations/std", `{"meanings":[{"directions":"5 mg"}]}`).status() == 400
    expect pam.delete("/abbreviations/per%20kg").status() == 204
  })
}

test "a referral that an earlier build saved can be clarified with stock on hand" with scenarios {
  with_data(before_strengths, () => {
    pam = log_in("pam")
    id = pam.get("/referrals").text_at("referrals.0.id")
    given = clarify(pam, id, `{"directions":"3 daily for 2 days","on_hand":4}`)
    expect given.int_at("review.on_hand") == 4 and totals(given) == "6, 4, 28, 26, 2"
  })
}

test "stock that an earlier build saved with a referral has to be sent again" with scenarios {
  with_data(before_stock_basis, () => {
    pam = log_in("pam")
    ids = answers_before_stock_basis.trim().split('\n').map(answer => expect_unchanged(pam, answer))
    expect clarify(pam, ids[0], `{"directions":"5 mg daily"}`).status() == 422
    resent = clarify(pam, ids[0], `{"directions":"5 mg daily","on_hand":30}`)
    expect totals(resent) == "28, 28, 0, 0, 30"
    expect totals(clarify(pam, ids[1], `{"directions":"5 mg daily"}`)) == "28, 0, 28, 0, 28"
  })
}
