// Withdrawing a listing, and what outlasts that.
import tasks
import server/scenarios { kill, start }
import ./helpers {
  Market, appeal, find_counterfeit, give_verdict, path_of, put_stock, reject, rule_on, seal,
  sign_up, submit, with_market, wording,
}

with scenarios

test "only its seller edits or withdraws a listing, and neither once it's referred" {
  with_market(prohibited: ["象牙"], brands: ["グッチ"], (Market { screener, ann, .. }) => {
    path = path_of(submit(ann, "象牙の箸"))
    for (other, status) in [(screener, 403), (sign_up("bo"), 404)] {
      expect other.put(path, wording("箸")).status() == status
        and other.delete(path).status() == status
    }

    expect ann.delete(path).status() == 204 and ann.get(path).status() == 404

    (verdict, withdrawal) = each(("refer", 409), ("reject", 204))
    frozen = path_of(give_verdict(screener, submit(ann, "グッチ"), verdict))
    expect ann.put(frozen, wording("財布")).status() == 409
    expect ann.delete(frozen).status() == withdrawal
  })
}

fn is_wrong_status(reply: scenarios.Reply) -> Bool {
  reply.status() == 409 and reply.text_at("error") == "wrong_status"
}

test "a rejected listing that's withdrawn is gone, even after a restart" {
  with_market(prohibited: ["タバコ"], (Market { screener, ann, .. }) => {
    expect submit(ann, "絵本3冊").text_at("status") == "published"
    rejected = reject(screener, submit(ann, "タバコ 1カートン"))
    path = path_of(rejected)
    expect ann.delete(path).status() == 204
    if each(false, true) {
      kill()
      start([])
    }

    for reply in [
      ann.get(path),
      screener.get(path),
      ann.delete(path),
      ann.put(path, wording("本")),
      appeal(ann, rejected, 0),
      give_verdict(screener, rejected, "pass"),
    ] {
      expect reply.status() == 404
    }

    own = ann.get("/listings")
    expect own.int_at("items.size") == 1 and own.text_at("items.0.title") == "絵本3冊"
    expect screener.get("/queues/rejected").int_at("items.size") == 0
  })
}

test "a referred listing can be withdrawn once it's found counterfeit, but not edited" {
  with_market(brands: ["グッチ"], (Market { screener, authenticator, ann, .. }) => {
    referred = give_verdict(screener, submit(ann, "グッチの財布"), "refer")
    path = path_of(referred)
    expect is_wrong_status(ann.delete(path))
    expect give_verdict(authenticator, referred, "counterfeit").text_at("status") == "counterfeit"
    expect is_wrong_status(ann.put(path, wording("財布")))
    expect ann.delete(path).status() == 204
    expect screener.get("/queues/counterfeit").int_at("items.size") == 0
  })
}

test "nobody else can withdraw a rejected listing, and a refusal changes nothing" {
  with_market(prohibited: ["タバコ"], (Market { admin, screener, authenticator, ann }) => {
    path = path_of(reject(screener, submit(ann, "タバコ 1カートン")))
    for other in [sign_up("bob"), authenticator] { expect other.delete(path).status() == 404 }
    for other in [screener, admin] { expect other.delete(path).status() == 403 }
    expect is_wrong_status(ann.put(path, wording("本")))
    now = ann.get(path)
    expect now.text_at("status") == "rejected" and now.int_at("version") == 2
  })
}

test "withdrawing a rejected listing drops its open appeal" {
  with_market(prohibited: ["タバコ"], (Market { screener, ann, .. }) => {
    rejected = reject(screener, submit(ann, "タバコ柄のシャツ"))
    appealed = appeal(ann, rejected, 0, "タバコ柄")
    expect screener.get("/appeals").int_at("items.size") == 1
    expect ann.delete(path_of(appealed)).status() == 204
    expect screener.get("/appeals").int_at("items.size") == 0
    expect rule_on(screener, appealed, "upheld").status() == 404
    expect screener.get("/exceptions").int_at("items.size") == 0
  })
}

test "a counterfeit that's referred again can't be withdrawn" {
  with_market(brands: ["グッチ"], (Market { screener, authenticator, ann, .. }) => {
    fake = find_counterfeit(screener, authenticator, submit(ann, "グッチの財布"))
    again = rule_on(screener, appeal(ann, fake, 0), "upheld")
    expect again.text_at("status") == "referred"
    expect is_wrong_status(ann.delete(path_of(again)))
    expect screener.get("/queues/referred").text_at("items.0.id") == again.text_at("id")
  })
}

test "an exception outlasts the rejected listing that won it" {
  with_market(prohibited: ["タバコ"], (Market { screener, ann, .. }) => {
    rejected = reject(screener, submit(ann, "タバコ柄の缶と外国製タバコ十箱"))
    won = rule_on(screener, appeal(ann, rejected, 0, "タバコ柄"), "upheld")
    expect won.text_at("status") == "rejected"
    expect ann.delete(path_of(won)).status() == 204
    expect screener.get("/exceptions").text_at("items.0.phrase") == "タバコ柄"
    expect submit(sign_up("bob"), "綿のハンカチ、タバコ柄、未使用の贈答品です").text_at("status")
      == "published"
  })
}

test "withdrawing a rejected listing frees one of its seller's 5,000 places" {
  set_time_limit(120s)
  with_market(prohibited: ["タバコ"], (Market { screener, ann, .. }) => {
    rejected = reject(screener, submit(ann, "タバコ 1カートン"))
    for _ in 0..4_999 { _ = submit(ann, "本") }
    expect ann.post("/listings", wording("絵本3冊")).status() == 409
    expect ann.delete(path_of(rejected)).status() == 204
    expect submit(ann, "絵本3冊").text_at("status") == "published"
    expect ann.post("/listings", wording("絵本3冊")).status() == 409
  })
}

test "a rejected item is still held once it's withdrawn, after a restart and a new rulebook too" {
  with_market(prohibited: ["象牙"], brands: ["グッチ"], market => {
    Market { admin, screener, authenticator, ann } = market
    original = if each(true, false) {
      reject(screener, submit(ann, "象牙の印鑑", seal))
    } else {
      find_counterfeit(screener, authenticator, submit(ann, "グッチの印鑑", seal))
    }

    expect ann.delete(path_of(original)).status() == 204
    expect submit(ann, "白いハンコ", seal).text_at("flags.0.kind") == "resemblance"

    kill()
    start([])
    expect admin.delete("/tables/kana").status() == 204
    expect put_stock(admin, ["ワニ革のケース付き"]).status() == 204
    again = screener.get(path_of(submit(sign_up("bob"), "白いハンコ", seal)))
    expect again.text_at("status") == "held"
    expect again.text_at("flags.0.rejected_listing") == original.text_at("id")
  })
}

test "a resemblance to a withdrawn listing can be appealed, and one that was excused stays so" {
  with_market(prohibited: ["象牙"], (Market { screener, ann, .. }) => {
    original = reject(screener, submit(ann, "象牙の印鑑", seal))
    bob = sign_up("bob")
    _ = rule_on(screener, appeal(bob, submit(bob, "木の印鑑", seal), 0), "upheld")
    held = submit(bob, "石の印鑑", seal)
    expect ann.delete(path_of(original)).status() == 204

    expect submit(bob, "木の印鑑", seal).text_at("status") == "published"
    expect rule_on(screener, appeal(bob, held, 0), "upheld").text_at("status") == "published"
    expect submit(ann, "白い印鑑", seal).text_at("status") == "held"
  })
}

test "if a counterfeit is withdrawn as its appeal is upheld, just one of those happens" {
  with_market(brands: ["グッチ"], (Market { screener, authenticator, ann, .. }) => {
    appealed =
      appeal(ann, find_counterfeit(screener, authenticator, submit(ann, "グッチの財布")), 0)
    statuses = simulate(only: [], () => tasks.map_index(2, i => {
      if i == 0 {
        ann.delete(path_of(appealed)).status()
      } else {
        rule_on(screener, appealed, "upheld").status()
      }
    }))

    expect statuses == [204, 404] or statuses == [409, 200]
    for page in [
      ann.get("/listings"),
      screener.get("/queues/referred"),
      screener.get("/exceptions"),
    ] {
      expect page.int_at("items.size") == if statuses[0] == 204 { 0 } else { 1 }
    }

    expect submit(ann, "グッチの財布").contains("resemblance")
  })
}

test "whatever fails during a withdrawal, the listing leaves every list or none, and is remembered" {
  set_time_limit(120s)
  with_market(prohibited: ["象牙"], (Market { screener, ann, .. }) => {
    appealed = appeal(ann, reject(screener, submit(ann, "象牙の印鑑", seal)), 0)
    reply = simulate(() => ann.delete(path_of(appealed)))

    is_gone = ann.get(path_of(appealed)).status() == 404
    if reply.end is :status(204) { expect is_gone }
    for page in [ann.get("/listings"), screener.get("/queues/rejected"), screener.get("/appeals")] {
      expect page.int_at("items.size") == if is_gone { 0 } else { 1 }
    }

    expect submit(ann, "白いハンコ", seal).text_at("flags.0.kind") == "resemblance"
  })
}
