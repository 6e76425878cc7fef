// The routes through which technicians get a quantity.
import error
import json { Json }
import server/http { Created, Reply, Request, Response }
import server/verbs { Verbs }
import ./access { Technician }
import ./calculations { Calculation, Directions }
import ./products { Days, OnHand, ProductCode }
import ./state { database }
import ./views { CalculationView }

pub fn add_routes(edit router: http.Router<Text>) {
  router.write("POST /calculations", submit)
  router.read("GET /calculations/:id", show)
}

// Any other field is refused, so a caller can't send a patient's details along by mistake.
data Submission is Json {
  product: ProductCode,
  directions: Directions,
  supply_days: Days?,
  on_hand: OnHand?,
}

// This calculates inside the change, so that the answer is for the product and the abbreviations as
// they are when it's saved.
fn submit(caller: Technician, request: Request, sent: Submission) -> Response {
  database.write(request, caller, (state, tx) => {
    calculation = Calculation {
      product_code: sent.product,
      directions: sent.directions,
      supply_days: sent.supply_days,
      on_hand: sent.on_hand,
      basis: state.basis_of(sent.product),
      submitted: calculations.stamp(tx),
      outcome: state.calculate(sent.product, sent.directions, sent.supply_days, sent.on_hand),
    }

    id = tx.new_id()
    state.calculations.insert(id, calculation)
    Created(views.of_calculation(id, calculation)).respond()
  })
}

fn show(_: Technician, request: Request, id: Str) -> CalculationView {
  database.read(request, state => views.of_calculation(id, error.found(state.calculations.get(id))))
}
