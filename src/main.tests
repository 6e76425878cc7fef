// Runs the real server on a simulated network, disk and clock. The tests here try every route, and
// scenes/ has those of each subject.
import json
import server/access_test { Customer }
import server/request_search
import server/scenarios
import ./scenes/pharmacy { clarify, hire, log_in, prednisolone, submit, submit_with }

pub fn with_server(scenario: fn()) {
  scenarios.run(main, settings: ["ADMIN_NAME=boss", "ADMIN_PASSWORD=boss password"], scenario)
}

// This adds an admin, since a scene can't check a password that a real server hashed.
pub fn with_data(saved: [(Str, [u8])], scenario: fn()) {
  paths = saved.map(file => "data/{file.0}")
  files = List.filled_by(paths.size, at => (paths[at][..], saved[at].1[..]))
  scenarios.run(
    main,
    settings: ["ADMIN_NAME=pam", "ADMIN_PASSWORD=pam password"],
    files: files,
    scenario,
  )
}

// Makes some staff, and sends each route a request that works. The next two tests find the routes
// by themselves, including any that are added later.
fn set_up_staff(name: Str) -> Customer {
  boss = log_in("boss")
  (pharmacist, technician) =
    (hire(boss, "{name}-p", "pharmacist"), hire(boss, "{name}-t", "technician"))
  _ = pharmacist.put("/products/{name}", prednisolone)
  _ = pharmacist.put(
    "/abbreviations/{name}",
    `{"meanings":[{"advice":"with water"},{"directions":"daily"}]}`,
  )
  change =
    json.object().put("password", "{name}-s password").put("new_password", "another password")
  _ = hire(boss, "{name}-s", "technician").post("/password", change.finish())
  _ = submit(technician, name, "1/2 bid x 3 d then 1 daily")
  _ = submit_with(technician, name, "1 daily", `"on_hand":10`)
  ids = ["1 od", "1 hs", "1-2 daily"].map(text => submit(technician, name, text).text_at("id"))
  _ = clarify(pharmacist, ids[0], `{"directions":"1 daily"}`)
  _ = pharmacist.post("/referrals/{ids[1]}/decline", `{"note":"unclear"}`)
  Customer {
    people: [boss, pharmacist, technician],
    refused: [
      (pharmacist, "/staff/*"),
      (
        technician,
        "/* except /calculations/* /products/* /abbreviations/* /login /logout /password /healthz",
      ),
      (technician, "POST PUT PATCH DELETE /products/* /abbreviations/*"),
    ],
  }
}

test "each route refuses strangers, and the roles that may not use it" with scenarios {
  set_time_limit(5m)
  access_test.run(with_server, set_up_staff, [:shared("/*")])
}

test "no sequence of requests breaks a rule" (seed: request_search.Seed) with scenarios {
  request_search.run(with_server, seed, set_up_staff)
}
