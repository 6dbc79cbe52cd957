// These cover what the proofs leave out: the lists, the handlers and the stored rejections.
import server/scenarios { Reply, TestClient, anonymous }
import server/two_worlds
import ./helpers {
  appeal, appoint, give_verdict, log_in, path_of, restrict, sign_up, submit, with_server, wording,
}

with scenarios

const seal = "祖父の遺品整理で出てきた実印です。直径15mm、ワニ革のケース付き。"

fn rejected_and_appealed(seller: TestClient, staff: TestClient, secret: Str) -> Reply {
  appeal(seller, give_verdict(staff, submit(seller, "象牙{secret}", seal), "reject", secret), 0)
}

test "copying part of a rejected listing reveals nothing about the rest of it" {
  set_time_limit(120s)
  role = each("seller", "authenticator")

  // These are meant to show someone who sends the secret words themselves that they match. The
  // scene's own requests to them are still compared.
  screened = ["POST /listings", "PUT /listings/:id"]
  two_worlds.run(with_server, except: screened, worlds => {
    (admin, ann, copier) = (log_in("admin"), sign_up("ann"), appoint("bo", role))
    _ = restrict(admin, "象牙")
    _ = worlds.secretly_either(
      owner: ann,
      outsiders: [copier, anonymous()],
      () => rejected_and_appealed(ann, admin, "根付"),
      () => rejected_and_appealed(ann, admin, "細工、江戸時代後期の名工の作"),
    )

    held = submit(copier, "白い印鑑", seal)
    expect held.text_at("flags.0.kind") == "resemblance"
    edited = copier.put(path_of(held), wording("白いハンコ", seal))
    expect appeal(copier, edited, 0).status() == 201
    worlds.also_get(["/listings?limit=1"])
  })
}
