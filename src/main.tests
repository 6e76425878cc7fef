// These tests run the real server on a simulated network, disk and clock.
import server/scenarios { TestClient, anonymous, as_user, kill, start }

fn with_server(scenario: fn()) {
  scenarios.run(main, settings: ["ADMIN_NAME=boss", "ADMIN_PASSWORD=boss password"], scenario)
}

fn log_in(name: Str) -> TestClient {
  as_user(name)
    .with_login(anonymous().post("/login", "name={name}&password={name}+password", :form))
}

const prednisolone = """
  \{"name": "Prednisolone 5 mg", "unit": "tablet", "split": "halves",
   "packs": [\{"name": "box of 28", "holds": 28}, \{"name": "box of 50", "holds": 50}]}
  """

test "a saved product survives a crash" with scenarios {
  with_server(() => {
    boss = log_in("boss")
    expect anonymous().put("/products/pred", prednisolone).status() == 401
    expect boss.put("/products/pred", prednisolone).status() == 201

    kill()
    start([])
    expect boss.put("/products/pred", prednisolone).status() == 200
  })
}

test "a product that makes no sense is refused" with scenarios {
  with_server(() => {
    boss = log_in("boss")
    for (good, bad) in [
      (`"tablet"`, `"capsule"`),
      (`"holds": 28`, `"holds": 0`),
      (`"split": "halves"`, `"days_after_opening": 0`),
      (`"split"`, `"splits"`),
    ] {
      expect boss.put("/products/pred", prednisolone.replace(good, bad)).status() == 400
    }

    expect boss.put("/products/pred", `{"name":"a","unit":"ml","packs":[]}`).status() == 400
  })
}
