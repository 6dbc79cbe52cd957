// These cover what the proofs leave out: the lists, the handlers and the stored rejections.
import server/scenarios { Reply, TestClient, anonymous }
import server/two_worlds
import ./helpers {
  Market, appeal, appoint, give_verdict, log_in, path_of, reject, restrict, rule_on, seal, sign_up,
  submit, with_market, with_server, wording,
}

with scenarios

fn rejected_and_appealed(seller: TestClient, staff: TestClient, secret: Str) -> Reply {
  appeal(seller, reject(staff, submit(seller, "象牙{secret}", seal), secret), 0)
}

test "copying part of a rejected listing reveals nothing about the rest of it" {
  set_time_limit(120s)
  role = each("seller", "authenticator")

  // These are meant to show someone who sends the secret words themselves that they match. The
  // scene's own requests to them are still compared.
  screened = ["POST /listings", "PUT /listings/:id"]
  two_worlds.run(with_server, except: screened, worlds => {
    (admin, ann, copier) = (log_in("admin"), sign_up("ann"), appoint("bo", role))
    _ = restrict(admin, "象牙")
    _ = worlds.secretly_either(
      owner: ann,
      outsiders: [copier, anonymous()],
      () => rejected_and_appealed(ann, admin, "根付"),
      () => rejected_and_appealed(ann, admin, "細工、江戸時代後期の名工の作"),
    )

    held = submit(copier, "白い印鑑", seal)
    expect held.text_at("flags.0.kind") == "resemblance"
    edited = copier.put(path_of(held), wording("白いハンコ", seal))
    expect appeal(copier, edited, 0).status() == 201
    worlds.also_get(["/listings?limit=1"])
  })
}

fn reviewed(staff: TestClient, appealed: Reply) -> Reply {
  rule_on(staff, give_verdict(staff, appealed, "request_correction"), "upheld")
}

test "no route tells a screener which colleague reviewed their own listing" {
  set_time_limit(120s)
  two_worlds.run(with_server, worlds => {
    _ = restrict(log_in("admin"), "象牙")
    seller = appoint("bo", "screener")
    (sato, ito) = (appoint("sato", "screener"), appoint("ito", "screener"))
    appealed = appeal(seller, submit(seller, "象牙色の箸"), 0, "象牙色")
    won = worlds.secretly_either(
      owner: sato,
      outsiders: [seller],
      () => reviewed(sato, appealed),
      () => reviewed(ito, appealed),
    )

    expect won.text_at("status") == "published"
  })
}

test "staff who sell are told no more about their own listing than any seller is" {
  with_market(prohibited: ["象牙"], (Market { admin, screener, authenticator, ann }) => {
    original = reject(screener, submit(ann, "象牙の印鑑", seal))
    seller = each(authenticator, admin, appoint("ito", "screener"))
    submitted = submit(seller, "白い印鑑", seal)
    edited = seller.put(path_of(submitted), wording("白いハンコ", seal))
    appealed = appeal(seller, edited, 0)
    referred = give_verdict(screener, rule_on(screener, appealed, "denied"), "refer")
    expect referred.text_at("flags.0.rejected_listing") == original.text_at("id")

    for reply in [submitted, edited, appealed, seller.get(path_of(submitted))] {
      expect reply.text_at("flags.0.kind") == "resemblance"
      expect not reply.contains(original.text_at("id")) and not reply.contains("percent")
      expect not reply.contains(referred.text_at("decisions.0.staff"))
    }
  })
}

test "the exceptions tell a screener no more about their own appeal than their listing does" {
  with_market(prohibited: ["象牙"], (Market { admin, screener, ann, .. }) => {
    original = reject(admin, submit(ann, "象牙の箸置き五個組"))
    won = rule_on(admin, appeal(screener, submit(screener, "陶器の箸置き五個組"), 0), "upheld")
    if each(false, true) { expect screener.delete(path_of(won)).status() == 204 }

    (own, others) = (screener.get("/exceptions"), admin.get("/exceptions"))
    expect own.text_at("items.0.title") == "陶器の箸置き五個組"
    for secret in [
      original.text_at("id"),
      "percent",
      won.text_at("closed_appeals.0.ruling.staff"),
    ] {
      expect others.contains(secret) and not own.contains(secret)
    }
  })
}
