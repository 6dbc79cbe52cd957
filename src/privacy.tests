// These cover what the proofs leave out: the lists, the handlers and the stored rejections.
import server/scenarios { Reply, TestClient, anonymous }
import server/two_worlds
import ./helpers {
  appeal, appoint, give_verdict, log_in, path_of, reject, restrict, rule_on, seal, sign_up, submit,
  with_server, wording,
}

with scenarios

fn rejected_and_appealed(seller: TestClient, staff: TestClient, secret: Str) -> Reply {
  appeal(seller, reject(staff, submit(seller, "象牙{secret}", seal), secret), 0)
}

test "copying part of a rejected listing reveals nothing about the rest of it" {
  set_time_limit(120s)
  role = each("seller", "authenticator")

  // These are meant to show someone who sends the secret words themselves that they match. The
  // scene's own requests to them are still compared.
  screened = ["POST /listings", "PUT /listings/:id"]
  two_worlds.run(with_server, except: screened, worlds => {
    (admin, ann, copier) = (log_in("admin"), sign_up("ann"), appoint("bo", role))
    _ = restrict(admin, "象牙")
    _ = worlds.secretly_either(
      owner: ann,
      outsiders: [copier, anonymous()],
      () => rejected_and_appealed(ann, admin, "根付"),
      () => rejected_and_appealed(ann, admin, "細工、江戸時代後期の名工の作"),
    )

    held = submit(copier, "白い印鑑", seal)
    expect held.text_at("flags.0.kind") == "resemblance"
    edited = copier.put(path_of(held), wording("白いハンコ", seal))
    expect appeal(copier, edited, 0).status() == 201
    worlds.also_get(["/listings?limit=1"])
  })
}

fn reviewed(staff: TestClient, appealed: Reply) -> Reply {
  rule_on(staff, give_verdict(staff, appealed, "request_correction"), "upheld")
}

test "no route tells a screener which colleague reviewed their own listing" {
  set_time_limit(120s)
  two_worlds.run(with_server, worlds => {
    _ = restrict(log_in("admin"), "象牙")
    seller = appoint("bo", "screener")
    (sato, ito) = (appoint("sato", "screener"), appoint("ito", "screener"))
    appealed = appeal(seller, submit(seller, "象牙色の箸"), 0, "象牙色")
    won = worlds.secretly_either(
      owner: sato,
      outsiders: [seller],
      () => reviewed(sato, appealed),
      () => reviewed(ito, appealed),
    )

    expect won.text_at("status") == "published"
  })
}
