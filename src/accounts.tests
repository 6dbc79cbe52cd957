import server/scenarios { anonymous, as_user }
import ./helpers { Market, appoint, sign_up, submit, with_market, with_server }

test "only an admin gives roles, and a role that's taken away stops working" with scenarios {
  with_server(() => {
    joined = anonymous().post("/join", "name=bo&password=bo+password", :form)
    (bo, role_path) = (as_user("bo").with_login(joined), "/members/{joined.text_at("id")}/role")
    listing_path = "/listings/{submit(sign_up("ann"), "本").text_at("id")}"
    for other in [bo, appoint("sato", "screener"), appoint("abe", "authenticator")] {
      expect other.put(role_path, `{"role":"authenticator"}`).status() == 403
    }

    admin = helpers.log_in("admin")
    expect admin.put("/members/nobody/role", `{"role":"screener"}`).status() == 404
    expect admin.put(role_path, `{"role":"screener"}`).status() == 204
    expect bo.get(listing_path).status() == 200
    expect admin.put(role_path, `{"role":"seller"}`).status() == 204
    expect bo.get(listing_path).status() == 404
  })
}

test "an admin can make another, but can't take that role from either of them" with scenarios {
  with_market(prohibited: ["タバコ", "象牙"], (Market { admin, .. }) => {
    bob = appoint("bob", "admin")
    for name in ["admin", "bob"] {
      id = anonymous().post("/login", "name={name}&password={name}+password", :form).text_at("id")
      expect admin.put("/members/{id}/role", `{"role":"seller"}`).status() == 403
    }

    expect admin.post("/terms", `{"text":"鼈甲","kind":"prohibited"}`).status() == 201
    expect bob.post("/terms", `{"text":"珊瑚","kind":"prohibited"}`).status() == 201
  })
}
