import tasks
import server/scenarios { anonymous, kill, start }
import ./helpers {
  Market, WayOnSale, appeal, appoint, find_counterfeit, give_verdict, log_in, passages, path_of,
  put_on_sale, put_stock, reject, restrict, rule_on, seal, sign_up, submit, with_market,
  with_server, wording,
}

with scenarios

test "a listing keeps its words as they were typed" {
  with_server(() => {
    reply = submit(sign_up("ann"), "ﾃﾞﾆﾑ ジャケット", "美品です。\n")
    expect reply.text_at("title") == "ﾃﾞﾆﾑ ジャケット"
    expect reply.text_at("description") == "美品です。\n"
  })
}

test "a listing needs a signed-in seller, and words within the limits" {
  with_server(() => {
    ann = sign_up("ann")
    expect anonymous().post("/listings", wording("本")).status() == 401
    expect ann.post("/listings", wording("")).status() == 400
    expect ann.post("/listings", wording("本".repeat(201))).status() == 400
    expect ann.post("/listings", wording("本", "本".repeat(5_001))).status() == 400
    _ = submit(ann, "本".repeat(200), "本".repeat(5_000))

    escaped = `\ud842\udfb7`
    longest = `{"title":"T","description":"D"}`.replace("T", escaped.repeat(200))
    expect ann.post("/listings", longest.replace("D", escaped.repeat(5_000))).status() == 201
  })
}

test "a listing outlasts a kill, and only its seller and screeners can read it" {
  with_server(() => {
    (ann, bo, screener) = (sign_up("ann"), sign_up("bo"), appoint("sato", "screener"))
    path = "/listings/{submit(ann, "本").text_at("id")}"
    kill()
    start([])
    expect ann.get(path).text_at("title") == "本" and screener.get(path).text_at("title") == "本"
    expect bo.get(path).status() == 404
    expect appoint("abe", "authenticator").get(path).status() == 404
    expect bo.get("/listings").int_at("items.size") == 0
  })
}

test "a submission that's repeated under its idempotency key makes one listing, even after a restart" {
  with_market(prohibited: ["タバコ", "象牙"], (Market { ann, .. }) => {
    keyed = ann.with_header("idempotency-key", "picture-books")
    id = submit(keyed, "絵本3冊").text_at("id")
    expect submit(keyed, "絵本3冊").text_at("id") == id
    kill()
    start([])
    expect submit(keyed, "絵本3冊").text_at("id") == id
    expect ann.get("/listings").int_at("items.size") == 1
  })
}

test "a seller's listings come in pages, oldest first" {
  with_server(() => {
    ann = sign_up("ann")
    for title in ["一", "二", "三"] { _ = submit(ann, title) }
    first = ann.get("/listings?limit=2")
    expect first.int_at("items.size") == 2 and first.text_at("items.0.title") == "一"
    rest = ann.get("/listings?from={first.text_at("next")}")
    expect rest.text_at("items.0.title") == "三" and rest.json_at("next") == "null"
  })
}

test "a listing with a restricted term is held, and its seller is shown each passage" {
  with_server(() => {
    (admin, ann) = (log_in("admin"), sign_up("ann"))
    _ = restrict(admin, "タバコ")
    _ = restrict(admin, "グッチ", "brand")
    expect submit(ann, "文庫本").text_at("status") == "published"

    held = submit(ann, "😀ﾀ･ﾊﾞ･ｺケース", "ぐっち製。たばこ付き")
    expect held.text_at("status") == "held" and held.int_at("flags.size") == 2
    expect held.text_at("flags.0.term") == "タバコ" and held.text_at("flags.1.kind") == "brand"
    expect held.json_at("flags.0.passages.0")
      == `{"field":"title","start":1,"end":7,"text":"ﾀ･ﾊﾞ･ｺ"}`
    expect held.json_at("flags.0.passages.1")
      == `{"field":"description","start":5,"end":8,"text":"たばこ"}`
    expect ann.get("/listings/{held.text_at("id")}").body == held.body
  })
}

test "a voicing mark after a term doesn't hide it, but one inside it makes another spelling" {
  with_market(prohibited: ["ナイフ", "タバコ"], (Market { ann, .. }) => {
    for (title, expected) in [
      ("ナイフ☆ﾟ", "ナイフ: title 0..3 ナイフ"),
      ("ナイフ (ﾟ∀ﾟ)", "ナイフ: title 0..3 ナイフ"),
      ("゛タバコ゛", "タバコ: title 1..4 タバコ"),
      ("たばご", "タバコ: title 0..3 たばご"),
      ("ﾀ･ﾊ･ﾞ･ｺ", "タバコ: title 0..7 ﾀ･ﾊ･ﾞ･ｺ"),
    ] {
      held = submit(ann, title)
      expect held.text_at("status") == "held" and passages(held) == [expected]
    }

    for title in ["タハコ", "ダバコ"] { expect submit(ann, title).text_at("status") == "published" }
  })
}

test "a term isn't hidden by white letters on black squares or circles" {
  with_market(brands: ["GUCCI"], (Market { ann, .. }) => {
    title = each("🅶🆄🅲🅲🅸", "🅖🅤🅒🅒🅘", "ⒼⓊⒸⒸⒾ")
    held = submit(ann, title)
    expect held.text_at("status") == "held" and passages(held) == ["GUCCI: title 0..5 {title}"]
  })
}

test "a term isn't hidden by 〇, or by a mark that Unicode counts as a letter" {
  with_market(prohibited: ["タバコ", "大麻"], (Market { ann, .. }) => {
    for (title, expected) in [
      ("大〇麻", "大麻: title 0..3 大〇麻"),
      ("タˇバˇコ", "タバコ: title 0..5 タˇバˇコ"),
    ] {
      held = submit(ann, title)
      expect held.text_at("status") == "held" and passages(held) == [expected]
    }

    expect submit(ann, "二〇二四年の手帳").text_at("status") == "published"
  })
}

type Padding = Text where it.char_count() <= 60

test "whatever is typed around them, both kinds of passage are sent with their exact positions" (
  before: Padding,
  after: Padding,
) {
  with_market(prohibited: ["象牙", "タバコ"], (Market { screener, ann, .. }) => {
    _ = reject(screener, submit(ann, "タバコ", "祖父の遺品整理で出てきた実印"))
    copied = "祖父ノ遺品☆整理ﾃﾞ出ﾃｷﾀ実印"
    held = submit(ann, "{before}象\n牙品{after}", "{after}品{copied}品{before}")

    (term_at, copy_at) = (before.char_count(), after.char_count() + 1)
    expect held.json_at("flags.0.passages").contains(passage("title", term_at, "象\n牙"))
    last = held.int_at("flags.size") - 1
    expect held.json_at("flags.{last}.passages").contains(passage("description", copy_at, copied))
  })
}

fn passage(field: Str, start: Int, text: Str) -> Text {
  json.object()
    .put("field", field)
    .put("start", start)
    .put("end", start + text.char_count())
    .put("text", text)
    .finish()
}

test "a correction is screened again" {
  with_market(prohibited: ["象牙"], (Market { screener, ann, .. }) => {
    path = path_of(give_verdict(screener, submit(ann, "象牙の箸"), "request_correction"))
    disguised = ann.put(path, wording("箸、象★牙"))
    expect disguised.text_at("status") == "held"
    expect disguised.text_at("flags.0.passages.0.text") == "象★牙"
    expect ann.put(path, wording("樹脂の箸")).text_at("status") == "published"
  })
}

test "a pass doesn't carry over to new words" {
  with_market(prohibited: ["象牙"], (Market { screener, ann, .. }) => {
    path = path_of(give_verdict(screener, submit(ann, "象牙色の箸"), "pass"))
    expect ann.put(path, wording("象牙の箸")).text_at("status") == "held"
  })
}

test "a screener can't pass words that the seller swaps in at the same time" {
  with_market(prohibited: ["象牙"], (Market { screener, ann, .. }) => {
    held = submit(ann, "象牙色の箸")
    _ = simulate(only: [], () => tasks.map_index(2, i => {
      if i == 0 {
        give_verdict(screener, held, "pass")
      } else {
        ann.put(path_of(held), wording("象牙の箸"))
      }
    }))

    now = ann.get(path_of(held))
    expect now.text_at("title") == "象牙の箸" and now.text_at("status") == "held"
  })
}

test "saving a published listing unchanged doesn't fend off its rejection" {
  with_market((Market { screener, ann, .. }) => {
    on_sale = submit(ann, "偽造免許証")
    expect on_sale.text_at("status") == "published" and on_sale.int_at("version") == 1
    for _ in 0..3 {
      saved = ann.put(path_of(on_sale), `{"title":"偽造免許証"}`)
      expect saved.status() == 200 and saved.int_at("version") == 1
    }

    expect give_verdict(screener, on_sale, "reject").status() == 200
  })
}

test "a genuine item stays published if it's saved unchanged, but not if it's respelled" {
  with_market(brands: ["グッチ"], (Market { screener, authenticator, .. }) => {
    bob = sign_up("bob")
    referred = give_verdict(screener, submit(bob, "グッチの財布"), "refer")
    path = path_of(give_verdict(authenticator, referred, "genuine"))
    saved = bob.put(path, wording("グッチの財布"))
    expect saved.text_at("status") == "published" and saved.int_at("version") == 3
    expect passages(saved) == ["グッチ: title 0..3 グッチ"]
    respelled = bob.put(path, wording("ｸﾞｯﾁの財布"))
    expect respelled.text_at("status") == "held" and respelled.int_at("version") == 4
  })
}

test "saving a listing unchanged screens it again if it isn't published" {
  with_market(prohibited: ["タバコ"], (Market { screener, ann, .. }) => {
    (held, bob) = (submit(ann, "タバコ柄のシャツ"), sign_up("bob"))
    version = each(1, 2)
    if version == 2 { _ = give_verdict(screener, held, "request_correction") }
    _ = rule_on(screener, appeal(bob, submit(bob, "タバコ柄の缶"), 0, "タバコ柄"), "upheld")
    saved = ann.put(path_of(held), wording("タバコ柄のシャツ"))
    expect saved.text_at("status") == "published" and saved.int_at("version") == version + 1
  })
}

test "however a listing went on sale, and whatever is restricted since, an unchanged save keeps it as it is" {
  with_market(brands: ["グッチ"], market => {
    Market { admin, screener, ann, .. } = market
    on_sale = put_on_sale(market, each(WayOnSale.all))
    if on_sale.int_at("flags.size") > 0 and each(false, true) { _ = appeal(ann, on_sale, 0) }
    if each(false, true) { _ = restrict(admin, "財布") }
    seen = ann.get(path_of(on_sale))
    saved = ann.put(path_of(seen), wording(seen.text_at("title")))
    expect saved.status() == 200 and saved.body == seen.body
    expect ann.get(path_of(seen)).body == seen.body

    statuses = simulate(only: [], () => tasks.map_index(2, i => {
      if i == 0 {
        ann.put(path_of(seen), wording(seen.text_at("title"))).status()
      } else {
        give_verdict(screener, seen, "reject").status()
      }
    }))

    expect statuses == [200, 200] or statuses == [409, 200]
  })
}

test "only its seller edits or withdraws a listing, and neither once it's referred" {
  with_market(prohibited: ["象牙"], brands: ["グッチ"], (Market { screener, ann, .. }) => {
    path = path_of(submit(ann, "象牙の箸"))
    for (other, status) in [(screener, 403), (sign_up("bo"), 404)] {
      expect other.put(path, wording("箸")).status() == status
        and other.delete(path).status() == status
    }

    expect ann.delete(path).status() == 204 and ann.get(path).status() == 404

    (verdict, withdrawal) = each(("refer", 409), ("reject", 204))
    frozen = path_of(give_verdict(screener, submit(ann, "グッチ"), verdict))
    expect ann.put(frozen, wording("財布")).status() == 409
    expect ann.delete(frozen).status() == withdrawal
  })
}

fn is_wrong_status(reply: scenarios.Reply) -> Bool {
  reply.status() == 409 and reply.text_at("error") == "wrong_status"
}

test "a rejected listing that's withdrawn is gone, even after a restart" {
  with_market(prohibited: ["タバコ"], (Market { screener, ann, .. }) => {
    expect submit(ann, "絵本3冊").text_at("status") == "published"
    rejected = reject(screener, submit(ann, "タバコ 1カートン"))
    path = path_of(rejected)
    expect ann.delete(path).status() == 204
    if each(false, true) {
      kill()
      start([])
    }

    for reply in [
      ann.get(path),
      screener.get(path),
      ann.delete(path),
      ann.put(path, wording("本")),
      appeal(ann, rejected, 0),
      give_verdict(screener, rejected, "pass"),
    ] {
      expect reply.status() == 404
    }

    own = ann.get("/listings")
    expect own.int_at("items.size") == 1 and own.text_at("items.0.title") == "絵本3冊"
    expect screener.get("/queues/rejected").int_at("items.size") == 0
  })
}

test "a referred listing can be withdrawn once it's found counterfeit, but not edited" {
  with_market(brands: ["グッチ"], (Market { screener, authenticator, ann, .. }) => {
    referred = give_verdict(screener, submit(ann, "グッチの財布"), "refer")
    path = path_of(referred)
    expect is_wrong_status(ann.delete(path))
    expect give_verdict(authenticator, referred, "counterfeit").text_at("status") == "counterfeit"
    expect is_wrong_status(ann.put(path, wording("財布")))
    expect ann.delete(path).status() == 204
    expect screener.get("/queues/counterfeit").int_at("items.size") == 0
  })
}

test "nobody else can withdraw a rejected listing, and a refusal changes nothing" {
  with_market(prohibited: ["タバコ"], (Market { admin, screener, authenticator, ann }) => {
    path = path_of(reject(screener, submit(ann, "タバコ 1カートン")))
    for other in [sign_up("bob"), authenticator] { expect other.delete(path).status() == 404 }
    for other in [screener, admin] { expect other.delete(path).status() == 403 }
    expect is_wrong_status(ann.put(path, wording("本")))
    now = ann.get(path)
    expect now.text_at("status") == "rejected" and now.int_at("version") == 2
  })
}

test "withdrawing a rejected listing drops its open appeal" {
  with_market(prohibited: ["タバコ"], (Market { screener, ann, .. }) => {
    rejected = reject(screener, submit(ann, "タバコ柄のシャツ"))
    appealed = appeal(ann, rejected, 0, "タバコ柄")
    expect screener.get("/appeals").int_at("items.size") == 1
    expect ann.delete(path_of(appealed)).status() == 204
    expect screener.get("/appeals").int_at("items.size") == 0
    expect rule_on(screener, appealed, "upheld").status() == 404
    expect screener.get("/exceptions").int_at("items.size") == 0
  })
}

test "a counterfeit that's referred again can't be withdrawn" {
  with_market(brands: ["グッチ"], (Market { screener, authenticator, ann, .. }) => {
    fake = find_counterfeit(screener, authenticator, submit(ann, "グッチの財布"))
    again = rule_on(screener, appeal(ann, fake, 0), "upheld")
    expect again.text_at("status") == "referred"
    expect is_wrong_status(ann.delete(path_of(again)))
    expect screener.get("/queues/referred").text_at("items.0.id") == again.text_at("id")
  })
}

test "an exception outlasts the rejected listing that won it" {
  with_market(prohibited: ["タバコ"], (Market { screener, ann, .. }) => {
    rejected = reject(screener, submit(ann, "タバコ柄の缶と外国製タバコ十箱"))
    won = rule_on(screener, appeal(ann, rejected, 0, "タバコ柄"), "upheld")
    expect won.text_at("status") == "rejected"
    expect ann.delete(path_of(won)).status() == 204
    expect screener.get("/exceptions").text_at("items.0.phrase") == "タバコ柄"
    expect submit(sign_up("bob"), "綿のハンカチ、タバコ柄、未使用の贈答品です").text_at("status")
      == "published"
  })
}

test "withdrawing a rejected listing frees one of its seller's 5,000 places" {
  set_time_limit(120s)
  with_market(prohibited: ["タバコ"], (Market { screener, ann, .. }) => {
    rejected = reject(screener, submit(ann, "タバコ 1カートン"))
    for _ in 0..4_999 { _ = submit(ann, "本") }
    expect ann.post("/listings", wording("絵本3冊")).status() == 409
    expect ann.delete(path_of(rejected)).status() == 204
    expect submit(ann, "絵本3冊").text_at("status") == "published"
    expect ann.post("/listings", wording("絵本3冊")).status() == 409
  })
}

test "a rejected item is still held once it's withdrawn, after a restart and a new rulebook too" {
  with_market(prohibited: ["象牙"], brands: ["グッチ"], market => {
    Market { admin, screener, authenticator, ann } = market
    original = if each(true, false) {
      reject(screener, submit(ann, "象牙の印鑑", seal))
    } else {
      find_counterfeit(screener, authenticator, submit(ann, "グッチの印鑑", seal))
    }

    expect ann.delete(path_of(original)).status() == 204
    expect submit(ann, "白いハンコ", seal).text_at("flags.0.kind") == "resemblance"

    kill()
    start([])
    expect admin.delete("/tables/kana").status() == 204
    expect put_stock(admin, ["ワニ革のケース付き"]).status() == 204
    again = screener.get(path_of(submit(sign_up("bob"), "白いハンコ", seal)))
    expect again.text_at("status") == "held"
    expect again.text_at("flags.0.rejected_listing") == original.text_at("id")
  })
}

test "a resemblance to a withdrawn listing can be appealed, and one that was excused stays so" {
  with_market(prohibited: ["象牙"], (Market { screener, ann, .. }) => {
    original = reject(screener, submit(ann, "象牙の印鑑", seal))
    bob = sign_up("bob")
    _ = rule_on(screener, appeal(bob, submit(bob, "木の印鑑", seal), 0), "upheld")
    held = submit(bob, "石の印鑑", seal)
    expect ann.delete(path_of(original)).status() == 204

    expect submit(bob, "木の印鑑", seal).text_at("status") == "published"
    expect rule_on(screener, appeal(bob, held, 0), "upheld").text_at("status") == "published"
    expect submit(ann, "白い印鑑", seal).text_at("status") == "held"
  })
}

test "if a counterfeit is withdrawn as its appeal is upheld, just one of those happens" {
  with_market(brands: ["グッチ"], (Market { screener, authenticator, ann, .. }) => {
    appealed =
      appeal(ann, find_counterfeit(screener, authenticator, submit(ann, "グッチの財布")), 0)
    statuses = simulate(only: [], () => tasks.map_index(2, i => {
      if i == 0 {
        ann.delete(path_of(appealed)).status()
      } else {
        rule_on(screener, appealed, "upheld").status()
      }
    }))

    expect statuses == [204, 404] or statuses == [409, 200]
    for page in [
      ann.get("/listings"),
      screener.get("/queues/referred"),
      screener.get("/exceptions"),
    ] {
      expect page.int_at("items.size") == if statuses[0] == 204 { 0 } else { 1 }
    }

    expect submit(ann, "グッチの財布").contains("resemblance")
  })
}

test "whatever fails during a withdrawal, the listing leaves every list or none, and is remembered" {
  set_time_limit(120s)
  with_market(prohibited: ["象牙"], (Market { screener, ann, .. }) => {
    appealed = appeal(ann, reject(screener, submit(ann, "象牙の印鑑", seal)), 0)
    reply = simulate(() => ann.delete(path_of(appealed)))

    is_gone = ann.get(path_of(appealed)).status() == 404
    if reply.end is :status(204) { expect is_gone }
    for page in [ann.get("/listings"), screener.get("/queues/rejected"), screener.get("/appeals")] {
      expect page.int_at("items.size") == if is_gone { 0 } else { 1 }
    }

    expect submit(ann, "白いハンコ", seal).text_at("flags.0.kind") == "resemblance"
  })
}
