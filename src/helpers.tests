// Steps that the scenes share.
import json
import server/scenarios { Reply, TestClient, anonymous, as_user }
import ./main

pub fn with_server(scene: fn()) {
  scenarios.run(main.main, settings: ["ADMIN_NAME=admin", "ADMIN_PASSWORD=admin password"], scene)
}

pub fn sign_up(name: Str) -> TestClient {
  as_user(name).with_login(anonymous().post("/join", "name={name}&password={name}+password", :form))
}

pub fn log_in(name: Str) -> TestClient {
  as_user(name)
    .with_login(anonymous().post("/login", "name={name}&password={name}+password", :form))
}

// Signs someone up, and has the admin give them a role.
pub fn appoint(name: Str, role: Str) -> TestClient {
  joined = anonymous().post("/join", "name={name}&password={name}+password", :form)
  body = json.object().put("role", role).finish()
  expect log_in("admin").put("/members/{joined.text_at("id")}/role", body).status() == 204
  as_user(name).with_login(joined)
}

// Returns the new term's id.
pub fn restrict(admin: TestClient, text: Str, kind: Str = "prohibited") -> Text {
  admin.post("/terms", json.object().put("text", text).put("kind", kind).finish()).text_at("id")
}

pub fn wording(title: Str, description: Str = "") -> Text {
  json.object().put("title", title).put("description", description).finish()
}

pub fn submit(seller: TestClient, title: Str, description: Str = "") -> Reply {
  reply = seller.post("/listings", wording(title, description))
  expect reply.status() == 201
  reply
}
