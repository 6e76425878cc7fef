// The routes through which pharmacists answer directions that were referred to them.
import error
import json { Json }
import server/http { Request, Response }
import server/saved_state { Tx }
import server/verbs { Verbs }
import ./access { Pharmacist }
import ./calculations { Calculation, Clarified, Decision, Directions, Note, Review }
import ./doubts { Doubt }
import ./paging { Wanted }
import ./products { Days, OnHand }
import ./state { database, State }
import ./views { CalculationView }

pub fn add_routes(edit router: http.Router<Text>) {
  router.read("GET /referrals", list)
  router.write("POST /referrals/:id/clarify", clarify)
  router.write("POST /referrals/:id/decline", decline)
  router.write("DELETE /referrals/:id", discard)
}

data Listing is Json { referrals: List<CalculationView>, next: Text? }

// Ids sort by time, so the one that has waited longest is first.
fn list(_: Pharmacist, request: Request, wanted: Wanted) -> Listing {
  database.read(request, state => {
    waiting = state.calculations.all_with_key(it => it.status, calculations.waiting)
    page = waiting.page(wanted.from, wanted.limit, (id, row) => views.of_calculation(id, row))
    Listing { referrals: page.items, next: page.next }
  })
}

// If `supply_days` or `on_hand` is left out, the technician's stands, though stock only does while
// the product is the same. A null clears it.
data Clarification is Json { directions: Directions, supply_days: Days??, on_hand: OnHand?? }
data StillDoubtful is Json { error: Text, message: Text, doubts: List<Doubt> }

// A pharmacist's directions go through the same calculation, so no quantity is ever typed in.
fn clarify(by: Pharmacist, request: Request, id: Str, sent: Clarification) -> Response {
  database.write(request, by.caller, (state, tx) => {
    access.check_pharmacist(tx)
    referral = waiting_referral(state, id)
    supply_days = sent.supply_days else referral.supply_days
    on_hand = sent.on_hand else state.stock_of(referral)
    match state.calculate(referral.product_code, sent.directions, supply_days, on_hand) {
      :calculated(supply) => {
        clarified = Clarified { directions: sent.directions, supply_days, on_hand, supply }
        answer(edit state, tx, id, referral, :clarified(clarified))
      }
      :referred(doubts) => {
        message = "these directions can't be calculated either"
        http.json(422, json.encode(StillDoubtful { error: "still_doubtful", message, doubts }))
      }
    }
  })
}

data Declining is Json { note: Note }

fn decline(by: Pharmacist, request: Request, id: Str, sent: Declining) -> Response {
  database.write(request, by.caller, (state, tx) => {
    access.check_pharmacist(tx)
    answer(edit state, tx, id, waiting_referral(state, id), :declined(sent.note))
  })
}

// A patient's name that's typed into directions is an unknown word, so it ends up in a referral.
// This is how a pharmacist gets rid of it.
fn discard(by: Pharmacist, request: Request, id: Str) -> Response {
  database.write(request, by.caller, (state, tx) => {
    access.check_pharmacist(tx)
    _ = waiting_referral(state, id)
    state.calculations.remove(id)
    http.empty(204)
  })
}

fn waiting_referral(state: State, id: Str) -> Calculation {
  calculation = error.found(state.calculations.get(id))
  if not calculation.is_waiting() {
    fail error.conflict("that isn't waiting for a pharmacist", code: "not_waiting")
  }

  calculation
}

fn answer(
  edit state: State,
  tx: Tx,
  id: Str,
  referral: Calculation,
  decision: Decision,
) -> Response {
  answered = Calculation { ..referral, review: Review { stamp: calculations.stamp(tx), decision } }
  state.calculations.put(id, answered)
  http.json_of(200, views.of_calculation(id, answered))
}
