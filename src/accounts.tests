import server/scenarios { anonymous, as_user }
import ./helpers { appoint, sign_up, submit, with_server }

test "only an admin gives roles, and a role that's taken away stops working" with scenarios {
  with_server(() => {
    joined = anonymous().post("/join", "name=bo&password=bo+password", :form)
    (bo, role_path) = (as_user("bo").with_login(joined), "/members/{joined.text_at("id")}/role")
    listing_path = "/listings/{submit(sign_up("ann"), "本").text_at("id")}"
    for other in [bo, appoint("sato", "screener"), appoint("abe", "authenticator")] {
      expect other.put(role_path, `{"role":"authenticator"}`).status() == 403
    }

    admin = helpers.log_in("admin")
    expect admin.put("/members/nobody/role", `{"role":"screener"}`).status() == 404
    expect admin.put(role_path, `{"role":"screener"}`).status() == 204
    expect bo.get(listing_path).status() == 200
    expect admin.put(role_path, `{"role":"seller"}`).status() == 204
    expect bo.get(listing_path).status() == 404
  })
}
