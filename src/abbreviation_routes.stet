// The routes through which pharmacists maintain the abbreviations.
import error
import json { Json }
import server/http { Request, Response, WithSlashes }
import server/verbs { Verbs }
import ./abbreviations { Abbreviation, Meaning, Wording, Refusal }
import ./access { Pharmacist, Technician }
import ./paging { Wanted }
import ./state { database }

// Shorthand may have a slash, as "5/7" does.
pub fn add_routes(edit router: http.Router<Text>) {
  router.read("GET /abbreviations", list)

  // allow(mass-assignment): a pharmacist sets every field of an abbreviation.
  router.write("PUT /abbreviations/:shorthand*", save)
  router.write("DELETE /abbreviations/:shorthand*", remove)
}

data Listed is Json { shorthand: Text, meanings: List<Meaning> }
data Listing is Json { abbreviations: List<Listed>, next: Text? }

fn list(_: Technician, request: Request, wanted: Wanted) -> Listing {
  database.read(request, state => {
    page = state.abbreviations.all().page(wanted.from, wanted.limit, (shorthand, abbreviation) => {
      Listed { shorthand, meanings: abbreviation.meanings }
    })

    Listing { abbreviations: page.items, next: page.next }
  })
}

fn save(by: Pharmacist, request: Request, shorthand: WithSlashes, new: Abbreviation) -> Response {
  if abbreviations.refusal(shorthand.text, new) is some(refusal) { fail error_for(refusal) }
  key = abbreviations.key_for(shorthand.text)
  database.write(request, by.caller, (state, tx) => {
    access.check_pharmacist(tx)
    status: u16 = if state.abbreviations.has(key) { 200 } else { 201 }
    state.abbreviations.put(key, new)
    http.json_of(status, Listed { shorthand: key, meanings: new.meanings })
  })
}

fn error_for(refusal: Refusal) -> error.Error {
  match refusal {
    :already_plain => error.bad_request("that already has a fixed meaning", code: "already_plain")
    :not_one_phrase => error.bad_request(
      "shorthand is 1 to 6 words, with no punctuation between them, in at most 200 bytes",
      code: "not_one_phrase",
    )
    :names_weight => error.bad_request("a weight can't be given a meaning", code: "names_weight")
    :meaning_not_plain => error.bad_request(
      "directions have to be in plain words, with no abbreviations",
      code: "meaning_not_plain",
    )
  }
}

fn remove(by: Pharmacist, request: Request, shorthand: WithSlashes) -> Response {
  key = abbreviations.key_for(shorthand.text)
  database.write(request, by.caller, (state, tx) => {
    access.check_pharmacist(tx)
    if not state.abbreviations.has(key) { fail error.not_found() }
    state.abbreviations.remove(key)
    http.empty(204)
  })
}
