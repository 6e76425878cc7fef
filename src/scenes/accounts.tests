// Staff, their roles and their passwords.
import server/scenarios { anonymous }
import ../main { with_server }
import ./pharmacy { hire, log_in, prednisolone }

test "an admin adds and removes staff, and a role sets what each may do" with scenarios {
  with_server(() => {
    boss = log_in("boss")
    (pam, tom) = (hire(boss, "pam", "pharmacist"), hire(boss, "tom", "technician"))
    expect tom.put("/products/pred", prednisolone).status() == 403
    expect pam.put("/products/pred", prednisolone).status() == 201

    newcomer = `{"name":"eve","password":"eve password","role":"pharmacist"}`
    expect pam.post("/staff", newcomer).status() == 403
    expect boss.post("/staff", newcomer.replace("pharmacist", "admin")).status() == 400

    staff = boss.get("/staff")
    expect staff.int_at("staff.size") == 3 and staff.text_at("staff.1.role") == "pharmacist"
    expect boss.delete("/staff/{staff.text_at("staff.0.id")}").status() == 403
    expect boss.delete("/staff/{staff.text_at("staff.1.id")}").status() == 204
    expect pam.put("/products/pred", prednisolone).status() == 401
  })
}

test "staff can replace the password that they were given" with scenarios {
  with_server(() => {
    tom = hire(log_in("boss"), "tom", "technician")
    change = `{"password":"tom password","new_password":"only tom knows"}`
    expect tom.post("/password", change).status() == 200
    expect anonymous().post("/login", `{"name":"tom","password":"tom password"}`).status() == 401
    expect anonymous().post("/login", `{"name":"tom","password":"only tom knows"}`).status() == 200
  })
}

test "a token stops working once its owner has logged out" with scenarios {
  with_server(() => {
    tom = hire(log_in("boss"), "tom", "technician")
    expect tom.get("/products").status() == 200
    expect tom.post("/logout", "").status() == 204
    expect tom.get("/products").status() == 401
  })
}
