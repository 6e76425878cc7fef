// Tries the built server on real sockets and files, with the largest requests that it allows.
import exec
import json { Json }
import settings
import web

data Login is Json { name: Text, password: Text }
data Session is Json { token: Text }
data Pack is Json { name: Text, holds: Int }
data Strength is Json { weight: Text }

data Product is Json {
  name: Text,
  unit: Text,
  split: Text,
  days_after_opening: Int?,
  packs: List<Pack>,
  strength: Strength,
}

data Submission is Json { product: Text, directions: Text, on_hand: Int? }
data Clarification is Json { directions: Text }
data Doubt { reason: Text }
data Supply { quantity: Text, days_covered: Int, from_on_hand: Text? = none }
data Answer is Json { id: Text, doubts: List<Doubt> = [], supply: Supply? }

const login = Login { name: "boss", password: "a long password" }

// Twenty sizes with a life of two days, which give the search millions of sequences to try.
const awkward_sizes: List<Int> = [
  126, 73, 156, 75, 133, 197, 134, 119, 149, 206, 203, 101, 192, 230, 100, 140, 218, 179, 157, 105,
]

// Starts the server, and waits until it says that it's ready.
fn start() -> exec.Child {
  program = settings.program("PROGRAM") else panic("PROGRAM isn't set")
  options = exec.Start {
    output: :pipe,
    error: :inherit,
    env: [
      exec.Variable { name: "ADMIN_NAME", value: login.name },
      exec.Variable { name: "ADMIN_PASSWORD", value: login.password },
    ],
    overrides: exec.any_environment(),
  }

  :started(server) = exec.start(program, options) else panic("the server didn't start")
  if Exec.stream(server, :output)?.next() is none { panic("the server didn't start") }
  server
}

fn save_product(api: web.Client, unit: Str, split: Str, days_after_opening: Int? = 2) {
  packs = awkward_sizes.map(holds => Pack { name: "{holds}".pad_end(200), holds })
  strength = Strength { weight: "4 mg" }
  product = Product { name: unit, unit, split, days_after_opening, packs, strength }
  _ = api.request("/products/{unit}", web.Request {
    method: "PUT",
    body: :json(json.encode(product)),
  })
}

fn submit(api: web.Client, product: Str, directions: Str, on_hand: Int? = none) -> Answer {
  api.post_json<Answer>("/calculations", json.encode(Submission { product, directions, on_hand }))
}

fn expect_quantity(answer: Answer, quantity: Str, days_covered: Int, from_on_hand: Text? = none) {
  if answer.supply != some(Supply { quantity, days_covered, from_on_hand }) {
    panic("expected {quantity}")
  }
}

fn main() {
  url = settings.url("URL") else panic("URL isn't set")
  var api = web.Client { site: web.site(url) }, server = start()
  api.auth = web.bearer_from_secret(api.post_json<Session>("/login", json.encode(login)).token, url)
  save_product(api, "tablet", "quarters")
  save_product(api, "ml", "whole")

  largest = submit(api, "tablet", "135 3/4 daily x 730 days")
  expect_quantity(largest, "99097 1/2", 730)
  expect_quantity(submit(api, "ml", "5.5 ml q1h x 730 days"), "96360", 730)
  expect_quantity(submit(api, "tablet", "1 q1h x7d then ".repeat(104) + "stop"), "17472", 728)

  expect_quantity(submit(api, "tablet", "1\nq1h\nx7d\nthen\n".repeat(104) + "stop"), "17472", 728)
  for times in [
    "1 qam" + " qhs".repeat(498),
    "1 qd" + "\n1 qam".repeat(332),
    "1" + " qam,".repeat(399),
  ] {
    if submit(api, "tablet", times).doubts.is_empty() { panic("repeated times aren't referred") }
  }

  noons = `{"meanings":[{"directions":"NOONS"}]}`.replace("NOONS", "noon ".repeat(40))
  _ = api.request("/abbreviations/zz", web.Request { method: "PUT", body: :json(noons) })
  if submit(api, "tablet", "1" + " zz".repeat(666)).doubts.is_empty() {
    panic("26,640 noons aren't referred")
  }

  by_weight = submit(api, "ml", "528 mg daily in 24 divided doses x 730 days")
  expect_quantity(by_weight, "96360", 730)
  expect_quantity(submit(api, "tablet", "4mg(1tab)q1h x9d then ".repeat(81) + "stop"), "17496", 729)
  for brackets in [
    "(".repeat(1_000) + ")".repeat(1_000),
    "1g(".repeat(500) + ")".repeat(500),
    "1g(1)".repeat(400),
  ] {
    if submit(api, "tablet", brackets).doubts.is_empty() { panic("stray brackets aren't referred") }
  }

  if submit(api, "ml", "135.79 ml daily x 730 days").doubts != [Doubt { reason: "too_large" }] {
    panic("a search that's too large isn't referred")
  }

  if submit(api, "ml", "z ".repeat(1_000)).doubts.size != 1_000 { panic("a doubt is missing") }

  // Stock on hand is only counted once the product keeps after it's opened.
  expect_quantity(submit(api, "tablet", "135 3/4 daily x 730 days", 100_000), "99097 1/2", 730, "0")
  save_product(api, "tablet", "quarters", none)
  expect_quantity(submit(api, "tablet", "135 3/4 daily x 730 days", 1), "99097 1/2", 730, "1")
  expect_quantity(submit(api, "tablet", "1/4 every 730 days", 100_000), "1/4", 292_000_000, "1/4")
  referral = submit(api, "tablet", "as directed", 100_000)
  clarification = json.encode(Clarification { directions: "5 1/2 q1h x 730 days" })
  all_on_hand = api.post_json<Answer>("/referrals/{referral.id}/clarify", clarification)
  expect_quantity(all_on_hand, "96360", 730, "96360")

  // The answers are really on the disk.
  _ = exec.stop(server, :kill, 0s)
  server = start()
  for given in [largest, by_weight, all_on_hand] {
    if api.get_json<Answer>("/calculations/{given.id}") != given { panic("the answer is lost") }
  }

  if exec.stop(server, :term, 10s) is not :exited(0) { panic("the server didn't stop cleanly") }
}
