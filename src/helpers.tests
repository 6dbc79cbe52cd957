// Steps that the scenes share.
import json
import server/scenarios { Reply, TestClient, anonymous, as_user }
import ./main

pub fn with_server(scene: fn()) { scenarios.run(main.main, scene) }

pub fn sign_up(name: Str) -> TestClient {
  as_user(name).with_login(anonymous().post("/join", "name={name}&password={name}+password", :form))
}

pub fn log_in(name: Str) -> TestClient {
  as_user(name)
    .with_login(anonymous().post("/login", "name={name}&password={name}+password", :form))
}

pub fn wording(title: Str, description: Str = "") -> Text {
  json.object().put("title", title).put("description", description).finish()
}

pub fn submit(seller: TestClient, title: Str, description: Str = "") -> Reply {
  reply = seller.post("/listings", wording(title, description))
  expect reply.status() == 201
  reply
}
