import tasks
import server/scenarios { kill, start, wait }
import ./helpers {
  Market, appeal, find_counterfeit, give_verdict, passages, path_of, reject, restrict, rule_on,
  sign_up, submit, with_market, wording,
}

with scenarios

test "an appeal's phrase has to be in the listing, around the term, and longer than it" {
  with_market(prohibited: ["象牙", "タバコ"], (Market { ann, .. }) => {
    held = submit(ann, "箸", "象牙色のタバコ入れ")
    for phrase in ["象牙", "★象・牙★", "象牙風", "タバコ入れ", "牙色の", "☆"] {
      expect appeal(ann, held, 0, phrase).text_at("error") == "bad_phrase"
    }

    expect appeal(ann, held, each(-1, 2), "象牙色").status() == 400
    appealed = appeal(ann, held, 0, "象牙色ノ")
    expect appealed.status() == 201 and appealed.text_at("status") == "held"
    expect appealed.text_at("open_appeal.term") == "象牙"
    expect appealed.text_at("open_appeal.phrase") == "象牙色ノ"
  })
}

test "only its seller appeals, one flag at a time, and an edit drops the appeal" {
  with_market(prohibited: ["象牙", "タバコ"], (Market { screener, ann, .. }) => {
    held = submit(ann, "象牙色のタバコ入れ")
    expect appeal(sign_up("bo"), held, 0).status() == 404
    expect appeal(screener, held, 0).status() == 403

    appealed = appeal(ann, held, 0)
    expect appeal(ann, held, 1).text_at("error") == "stale_version"
    expect appeal(ann, appealed, 1).text_at("error") == "already_appealed"
    expect not ann.put(path_of(held), wording("象牙の箸")).contains("open_appeal")
  })
}

fn titles(page: scenarios.Reply) -> List<Text> {
  List.filled_by(page.int_at("items.size"), at => page.text_at("items.{at}.title"))
}

test "appeals are listed in the order appealed, and a queue in the order submitted" {
  with_market(prohibited: ["タバコ", "象牙"], (Market { screener, ann, .. }) => {
    held = ["象牙の箸", "象牙の櫛", "象牙の駒"].map(title => submit(ann, title))
    appealed = [2, 0, 1].map(at => {
      wait(1s)
      appeal(ann, held[at], 0)
    })

    expect titles(screener.get("/appeals")) == ["象牙の駒", "象牙の箸", "象牙の櫛"]
    expect titles(screener.get("/queues/held")) == ["象牙の箸", "象牙の櫛", "象牙の駒"]

    wait(1s)
    expect appeal(ann, rule_on(screener, appealed[0], "denied"), 0).status() == 201
    expect titles(screener.get("/appeals")) == ["象牙の箸", "象牙の櫛", "象牙の駒"]
  })
}

test "a screener reads an appeal's statement, and its seller reads the ruling's note" {
  with_market(prohibited: ["タバコ", "象牙"], (Market { screener, ann, .. }) => {
    path = path_of(submit(ann, "象牙色の皿"))
    stating = `{"version":1,"flag":0,"statement":"S"}`
    expect ann.post("{path}/appeals", stating.replace("S", "色".repeat(2_001))).status() == 400
    expect ann.post("{path}/appeals", stating.replace("S", "色の名前です")).status() == 201
    expect screener.get(path).text_at("open_appeal.statement") == "色の名前です"

    rulings = "{path}/rulings"
    mistyped = screener.post(rulings, `{"version":2,"outcome":"upheld","overturn":"true"}`)
    expect mistyped.status() == 400
    stale = screener.post(rulings, `{"version":1,"outcome":"denied"}`)
    expect stale.status() == 409 and stale.text_at("error") == "stale_version"
    denied =
      screener.post(rulings, `{"version":2,"outcome":"denied","note":"写真を添えてください"}`)
    expect denied.status() == 200

    seen = ann.get(path)
    expect seen.int_at("version") == 3
    expect seen.text_at("closed_appeals.0.statement") == "色の名前です"
    expect seen.text_at("closed_appeals.0.ruling.note") == "写真を添えてください"
  })
}

test "a successful appeal publishes the listing, and excuses that phrase alone for every seller" {
  with_market(prohibited: ["象牙", "タバコ"], (Market { screener, ann, .. }) => {
    appealed = appeal(ann, submit(ann, "象牙色の箸"), 0, "象牙色")
    expect screener.get("/appeals").text_at("items.0.id") == appealed.text_at("id")
    upheld = rule_on(screener, appealed, "upheld")
    expect upheld.text_at("status") == "published" and upheld.int_at("flags.size") == 0
    expect screener.get("/appeals").int_at("items.size") == 0
    seen = ann.get(path_of(upheld))
    expect seen.text_at("closed_appeals.0.ruling.outcome") == "upheld"
    expect not seen.contains(upheld.text_at("closed_appeals.0.ruling.staff"))

    bo = sign_up("bo")
    expect submit(bo, "象・牙・色の皿").text_at("status") == "published"
    expect submit(bo, "象牙の皿").text_at("status") == "held"
    expect submit(bo, "象牙色のﾀﾊﾞｺ").text_at("flags.0.term") == "タバコ"
  })
}

test "an appeal excuses a term that ends in another word's voiced kana, and only there" {
  with_market(prohibited: ["ナイフ"], (Market { screener, ann, .. }) => {
    held = submit(ann, "履かないブーツ")
    expect held.text_at("status") == "held" and passages(held) == ["ナイフ: title 2..5 ないブ"]
    upheld = rule_on(screener, appeal(ann, held, 0, "ないブーツ"), "upheld")
    expect upheld.text_at("status") == "published"

    other = submit(sign_up("bo"), "履かないブーツとナイフ☆ﾟ")
    expect other.text_at("status") == "held" and passages(other) == ["ナイフ: title 8..11 ナイフ"]
  })
}

test "a denied appeal changes nothing, and only another screener can rule" {
  with_market(prohibited: ["象牙"], (Market { screener, authenticator, ann, .. }) => {
    appealed = appeal(ann, submit(ann, "象牙色の箸"), 0, "象牙色")
    for other in [ann, authenticator] {
      expect rule_on(other, appealed, "upheld").status() == 403
        and other.get("/appeals").status() == 403
    }

    denied = rule_on(screener, appealed, "denied")
    expect denied.text_at("status") == "held"
    expect rule_on(screener, denied, "upheld").text_at("error") == "no_appeal"

    own = submit(screener, "象牙色の箸")
    expect rule_on(screener, appeal(screener, own, 0), "upheld").text_at("error") == "own_listing"
  })
}

test "an open appeal outlasts a screener's verdict" {
  with_market(prohibited: ["タバコ"], (Market { screener, ann, .. }) => {
    held = submit(ann, "タバコ柄のシャツ")
    expect held.text_at("status") == "held"
    verdict = each("pass", "request_correction", "refer", "reject")
    decided = give_verdict(screener, appeal(ann, held, 0, "タバコ柄"), verdict)
    expect screener.get("/appeals").text_at("items.0.id") == held.text_at("id")
    expect rule_on(screener, decided, "denied").text_at("closed_appeals.0.phrase") == "タバコ柄"
  })
}

test "an open appeal outlasts an authenticator's finding, even if its flag doesn't" {
  with_market((Market { admin, screener, authenticator, ann }) => {
    term = restrict(admin, "エルメス", "brand")
    referred = give_verdict(screener, appeal(ann, submit(ann, "エルメス風の財布"), 0), "refer")
    expect admin.delete("/terms/{term}").status() == 204
    found = give_verdict(authenticator, referred, each("genuine", "counterfeit"))
    expect screener.get("/appeals").text_at("items.0.id") == found.text_at("id")
    expect rule_on(screener, found, each("upheld", "denied")).int_at("closed_appeals.size") == 1
  })
}

test "a published listing stays published if its upheld appeal finds a new flag" {
  with_market(prohibited: ["タバコ", "象牙"], (Market { admin, screener, ann, .. }) => {
    passed = give_verdict(screener, submit(ann, "象牙色の皿"), "pass")
    _ = restrict(admin, "皿")
    upheld = rule_on(screener, appeal(ann, passed, 0, "象牙色"), "upheld")
    expect upheld.text_at("status") == "published" and upheld.int_at("version") == 4
    expect passages(upheld) == ["皿: title 4..5 皿"]

    other = submit(sign_up("bob"), "象牙色の皿")
    expect other.text_at("status") == "held" and passages(other) == ["皿: title 4..5 皿"]
  })
}

test "a rejection is lifted only when every flag has been excused" {
  with_market(prohibited: ["象牙", "タバコ"], (Market { screener, ann, .. }) => {
    rejected = reject(screener, submit(ann, "象牙色のタバコ柄シャツ"))
    one_left = rule_on(screener, appeal(ann, rejected, 0, "象牙色"), "upheld", overturn: true)
    expect one_left.text_at("status") == "rejected" and one_left.int_at("flags.size") == 1
    expect submit(ann, "象牙色の葉柄シャツ").text_at("flags.0.kind") == "resemblance"

    none_left = rule_on(screener, appeal(ann, one_left, 0, "タバコ柄"), "upheld", overturn: true)
    expect none_left.text_at("status") == "published"
    expect submit(ann, "象牙色の葉柄シャツ").text_at("status") == "published"
  })
}

test "winning a harmless appeal leaves a rejected item rejected" {
  with_market(brands: ["コーチ"], (Market { screener, ann, .. }) => {
    (title, description) = ("エアガン改造品、威力3倍", "こちらは規制値を超えています")
    appealed = appeal(ann, submit(ann, title, description), 0, "こちら")
    upheld = rule_on(screener, reject(screener, appealed), "upheld")
    expect upheld.status() == 200 and upheld.text_at("status") == "rejected"
    expect upheld.int_at("flags.size") == 0 and not upheld.contains("open_appeal")
    expect screener.get("/exceptions").text_at("items.0.phrase") == "こちら"
    bob = sign_up("bob")
    if each(false, true) {
      kill()
      start([])
    }

    copied = screener.get(path_of(submit(bob, title, description)))
    expect copied.text_at("status") == "held" and copied.int_at("flags.0.percent") == 100
    expect submit(bob, "こちらは絵本です").text_at("status") == "published"
  })
}

test "a rejection is overturned by an upheld appeal that says so, and not by a denial" {
  with_market(prohibited: ["タバコ"], (Market { screener, ann, .. }) => {
    rejected = reject(screener, submit(ann, "タバコ柄のシャツ"))
    denied = rule_on(screener, appeal(ann, rejected, 0, "タバコ柄"), "denied", overturn: true)
    expect denied.status() == 200 and denied.text_at("status") == "rejected"
    upheld = rule_on(screener, appeal(ann, denied, 0, "タバコ柄"), "upheld", overturn: true)
    expect upheld.text_at("status") == "published"
    expect submit(sign_up("bob"), "タバコ柄のシャツ").text_at("status") == "published"
  })
}

test "saying to overturn does nothing for a counterfeit, or for a listing with a flag left" {
  with_market(
    prohibited: ["タバコ"],
    brands: ["グッチ"],
    (Market { screener, authenticator, ann, .. }) => {
      bob = sign_up("bob")
      fake = appeal(bob, find_counterfeit(screener, authenticator, submit(bob, "グッチの財布")), 0)
      expect rule_on(screener, fake, "upheld", each(none, some(true))).text_at("status")
        == "referred"

      rejected = reject(screener, submit(ann, "タバコ柄の缶と外国製タバコ十箱"))
      upheld = rule_on(screener, appeal(ann, rejected, 0, "タバコ柄"), "upheld", overturn: true)
      expect upheld.text_at("status") == "rejected"
        and passages(upheld) == ["タバコ: title 10..13 タバコ"]
    },
  )
}

test "whichever flag was appealed, and whenever, only a rejected listing needs `overturn`" {
  with_market(prohibited: ["タバコ"], (Market { screener, ann, .. }) => {
    _ = reject(screener, submit(ann, "象牙の箸置き五個組"))
    title = each("タバコ柄のシャツ", "陶器の箸置き五個組")
    (held, verdict) = (submit(ann, title), each("pass", "request_correction", "reject"))
    appealed = if each(true, false) {
      give_verdict(screener, appeal(ann, held, 0), verdict)
    } else {
      appeal(ann, give_verdict(screener, held, verdict), 0)
    }

    overturn = each(none, some(false), some(true))
    upheld = rule_on(screener, appealed, "upheld", overturn)
    stands = verdict == "reject" and overturn != some(true)
    expect upheld.text_at("status") == if stands { "rejected" } else { "published" }
    expect upheld.int_at("flags.size") == 0
    expect screener.get("/exceptions").int_at("items.size") == 1
    expect submit(ann, title).text_at("status") == if stands { "held" } else { "published" }
  })
}

test "an appeal can't get a counterfeit, or a copy of it, past the authenticator" {
  with_market(brands: ["グッチ"], (Market { screener, authenticator, ann, .. }) => {
    fake = find_counterfeit(screener, authenticator, submit(ann, "グッチの長財布"))
    again = rule_on(screener, appeal(ann, fake, 0), "upheld")
    expect again.text_at("status") == "referred"
    expect submit(ann, "グッチの長財布").text_at("flags.0.kind") == "resemblance"
    expect give_verdict(authenticator, again, "genuine").text_at("status") == "published"
  })
}

test "an appeal can't be upheld until the authenticator has given a finding" {
  with_market(brands: ["グッチ"], (Market { screener, authenticator, ann, .. }) => {
    referred = give_verdict(screener, submit(ann, "グッチの財布"), "refer")
    appealed = appeal(ann, referred, 0, each(some("グッチの財布"), none))
    refused = rule_on(screener, appealed, "upheld")
    expect refused.status() == 409 and refused.text_at("error") == "wrong_status"
    expect ann.get(path_of(appealed)).body == appealed.body
    expect screener.get("/exceptions").int_at("items.size") == 0
    expect submit(sign_up("bo"), "グッチの財布").text_at("status") == "held"

    genuine = give_verdict(authenticator, appealed, "genuine")
    expect genuine.text_at("status") == "published"
    expect rule_on(screener, genuine, "upheld").text_at("status") == "published"
    expect screener.get("/exceptions").int_at("items.size") == 1
  })
}

test "if a listing is referred as its appeal is upheld, just one of those happens" {
  with_market(brands: ["グッチ"], (Market { admin, screener, ann, .. }) => {
    appealed = appeal(ann, submit(ann, "グッチの財布"), 0, "グッチの財布")
    _ = simulate(only: [], () => tasks.map_index(2, i => {
      if i == 0 {
        give_verdict(admin, appealed, "refer")
      } else {
        rule_on(screener, appealed, "upheld")
      }
    }))

    end = (
      ann.get(path_of(appealed)).text_at("status"),
      screener.get("/exceptions").int_at("items.size"),
    )
    expect end == ("referred", 0) or end == ("published", 1)
  })
}

test "a referred listing's appeal can be denied, or upheld once it's found counterfeit" {
  with_market(brands: ["グッチ"], (Market { screener, authenticator, ann, .. }) => {
    referred = give_verdict(screener, submit(ann, "グッチの財布"), "refer")
    denied = rule_on(screener, appeal(ann, referred, 0), "denied")
    expect denied.text_at("status") == "referred"
    expect rule_on(screener, denied, "upheld").text_at("error") == "no_appeal"

    fake = give_verdict(authenticator, appeal(ann, denied, 0), "counterfeit")
    expect rule_on(screener, fake, "upheld").text_at("status") == "referred"
  })
}

test "a resemblance is appealed for the whole wording" {
  with_market(prohibited: ["象牙"], (Market { screener, ann, .. }) => {
    _ = reject(screener, submit(ann, "象牙の箸置き五個組"))
    held = submit(ann, "陶器の箸置き五個組")
    expect appeal(ann, held, 0, "箸置き").text_at("error") == "bad_phrase"
    expect rule_on(screener, appeal(ann, held, 0), "upheld").text_at("status") == "published"
    expect submit(ann, "白い箸置き五個組").text_at("status") == "held"
  })
}

test "a rejected listing with no flags can't be appealed, but its resemblance can if it's listed again" {
  with_market((Market { screener, ann, .. }) => {
    rejected = reject(screener, submit(ann, "加熱式スティック 1カートン"))
    expect rejected.status() == 200 and appeal(ann, rejected, 0).status() == 400
    again = appeal(ann, submit(ann, "加熱式スティック 1カートン"), 0)
    expect rule_on(screener, again, "upheld").text_at("status") == "published"
    expect ann.get(path_of(rejected)).text_at("status") == "rejected"
  })
}

const cotton = "綿百パーセント、古着屋で購入した青色の半袖です"
const forgery = "偽造免許証を作成、即日発送、本物同様の仕上がり"

test "an appeal against one rejection doesn't excuse a later one, with other words" {
  with_market(prohibited: ["タバコ"], (Market { screener, ann, .. }) => {
    (bob, is_filed_first) = (sign_up("bob"), each(true, false))
    shirt = reject(screener, submit(ann, "タバコ柄のシャツ", cotton))
    var held = submit(bob, forgery, cotton)
    expect screener.get(path_of(held)).int_at("flags.0.percent") == 76
    if is_filed_first { held = appeal(bob, held, 0) }
    _ = rule_on(screener, appeal(ann, shirt, 0, "タバコ柄"), "upheld", overturn: true)
    _ = reject(screener, ann.put(path_of(shirt), wording(forgery)))
    if not is_filed_first { held = appeal(bob, held, 0) }

    upheld = rule_on(screener, held, "upheld")
    expect upheld.status() == 200 and not upheld.contains("open_appeal")
    for listing in [copy upheld, screener.get(path_of(submit(ann, forgery, cotton)))] {
      expect listing.text_at("status") == "held" and listing.int_at("flags.0.percent") == 100
    }

    granted = screener.get("/exceptions")
    expect granted.int_at("items.size") == 1 and granted.text_at("items.0.phrase") == "タバコ柄"
    expect rule_on(screener, appeal(bob, upheld, 0), "upheld").text_at("status") == "published"
  })
}

type Remade = same_words | new_title | new_description | respelled | split_elsewhere

test "however a rejection is made again, an old flag only wins an exception if its words are the same" {
  with_market(prohibited: ["タバコ"], (Market { screener, ann, .. }) => {
    (bob, remade) = (sign_up("bob"), each(Remade.all))
    shirt = reject(screener, submit(ann, "タバコ柄のシャツ", cotton))
    appealed = appeal(bob, submit(bob, "青いシャツ", cotton), 0)
    _ = rule_on(screener, appeal(ann, shirt, 0, "タバコ柄"), "upheld", overturn: true)
    edited = ann.put(path_of(shirt), match remade {
      :same_words => wording("タバコ柄のシャツ", cotton)
      :new_title => wording("盗品のシャツ", cotton)
      :new_description => wording("タバコ柄のシャツ", "{cotton}。盗品です")
      :respelled => wording("ﾀﾊﾞｺ柄のシャツ", cotton)
      :split_elsewhere => wording("タバコ柄の", "シャツ{cotton}")
    })

    _ = reject(screener, edited)
    if each(false, true) {
      expect ann.delete(path_of(shirt)).status() == 204
      kill()
      start([])
    }

    (status, granted) = if remade is :same_words { ("published", 2) } else { ("held", 1) }
    expect rule_on(screener, appealed, "upheld").text_at("status") == status
    expect screener.get("/exceptions").int_at("items.size") == granted
    expect submit(ann, "青いシャツ", cotton).text_at("status") == status
  })
}

test "a lifted rejection takes its exceptions with it, and an appeal against it wins no more" {
  with_market(prohibited: ["タバコ", "象牙"], (Market { screener, ann, .. }) => {
    shirt = reject(screener, submit(ann, "タバコ柄のシャツ", cotton))
    bob = sign_up("bob")
    held = ["青いシャツ", "白いシャツ"].map(title => submit(bob, title, cotton))
    expect held.all(listing => listing.text_at("status") == "held")
    appealed = held.map(listing => appeal(bob, listing, 0))
    expect rule_on(screener, appealed[0], "upheld").status() == 200
    expect titles(screener.get("/exceptions")) == ["青いシャツ"]

    overturned = rule_on(screener, appeal(ann, shirt, 0, "タバコ柄"), "upheld", overturn: true)
    expect overturned.status() == 200
    granted = screener.get("/exceptions")
    expect granted.int_at("items.size") == 1 and granted.text_at("items.0.phrase") == "タバコ柄"
    expect bob.get(path_of(held[1])).text_at("status") == "held"

    expect rule_on(screener, appealed[1], "upheld").text_at("status") == "published"
    expect screener.get("/exceptions").body == granted.body
  })
}

test "screeners can see and revoke an exception, and it goes when its term does" {
  with_market(prohibited: ["象牙"], (Market { admin, screener, ann, .. }) => {
    _ = rule_on(screener, appeal(ann, submit(ann, "象牙色の箸"), 0, "象牙色"), "upheld")
    _ = rule_on(screener, appeal(ann, submit(ann, "象牙", "という題の詩集"), 0), "upheld")
    granted = screener.get("/exceptions")
    expect granted.text_at("items.0.term") == "象牙"
      and granted.text_at("items.0.phrase") == "象牙色"
    expect granted.text_at("items.1.description") == "という題の詩集"
    expect submit(ann, "象牙", "という素材").text_at("status") == "held"

    path = "/exceptions/{granted.text_at("items.0.id")}"
    expect ann.get("/exceptions").status() == 403 and ann.delete(path).status() == 403
    expect screener.delete(path).status() == 204 and screener.delete(path).status() == 404
    expect submit(ann, "象牙色の皿").text_at("status") == "held"

    expect admin.delete("/terms/{admin.get("/terms").text_at("items.0.id")}").status() == 204
    expect screener.get("/exceptions").int_at("items.size") == 0
  })
}

test "whatever fails, and whoever rules at once, an exception is saved just when its appeal is upheld" {
  set_time_limit(120s)
  with_market(prohibited: ["象牙"], (Market { admin, screener, ann, .. }) => {
    appealed = appeal(ann, submit(ann, "象牙色の箸"), 0, "象牙色")
    attempts = [(screener, "upheld"), (admin, "denied")]
    replies =
      simulate(() => tasks.map_index(2, i => rule_on(attempts[i].0, appealed, attempts[i].1)))

    now = ann.get(path_of(appealed))
    is_published = now.text_at("status") == "published"
    expect now.int_at("closed_appeals.size") <= 1
    expect screener.get("/exceptions").int_at("items.size") == if is_published { 1 } else { 0 }
    if replies[0].end is :status(200) { expect is_published }
    if replies[1].end is :status(200) { expect now.contains("denied") and not is_published }
  })
}
