import tasks
import server/scenarios { anonymous, kill, start }
import ./helpers {
  Market, WayOnSale, appeal, appoint, give_verdict, log_in, passages, path_of, put_on_sale, reject,
  restrict, rule_on, sign_up, submit, with_market, with_server, wording,
}

with scenarios

test "a listing keeps its words as they were typed" {
  with_server(() => {
    reply = submit(sign_up("ann"), "ﾃﾞﾆﾑ ジャケット", "美品です。\n")
    expect reply.text_at("title") == "ﾃﾞﾆﾑ ジャケット"
    expect reply.text_at("description") == "美品です。\n"
  })
}

test "a listing needs a signed-in seller, and words within the limits" {
  with_server(() => {
    ann = sign_up("ann")
    expect anonymous().post("/listings", wording("本")).status() == 401
    expect ann.post("/listings", wording("")).status() == 400
    expect ann.post("/listings", wording("本".repeat(201))).status() == 400
    expect ann.post("/listings", wording("本", "本".repeat(5_001))).status() == 400
    _ = submit(ann, "本".repeat(200), "本".repeat(5_000))

    escaped = `\ud842\udfb7`
    longest = `{"title":"T","description":"D"}`.replace("T", escaped.repeat(200))
    expect ann.post("/listings", longest.replace("D", escaped.repeat(5_000))).status() == 201
  })
}

test "a listing outlasts a kill, and only its seller and screeners can read it" {
  with_server(() => {
    (ann, bo, screener) = (sign_up("ann"), sign_up("bo"), appoint("sato", "screener"))
    path = "/listings/{submit(ann, "本").text_at("id")}"
    kill()
    start([])
    expect ann.get(path).text_at("title") == "本" and screener.get(path).text_at("title") == "本"
    expect bo.get(path).status() == 404
    expect appoint("abe", "authenticator").get(path).status() == 404
    expect bo.get("/listings").int_at("items.size") == 0
  })
}

test "a submission that's repeated under its idempotency key makes one listing, even after a restart" {
  with_market(prohibited: ["タバコ", "象牙"], (Market { ann, .. }) => {
    keyed = ann.with_header("idempotency-key", "picture-books")
    id = submit(keyed, "絵本3冊").text_at("id")
    expect submit(keyed, "絵本3冊").text_at("id") == id
    kill()
    start([])
    expect submit(keyed, "絵本3冊").text_at("id") == id
    expect ann.get("/listings").int_at("items.size") == 1
  })
}

test "a seller's listings come in pages, oldest first" {
  with_server(() => {
    ann = sign_up("ann")
    for title in ["一", "二", "三"] { _ = submit(ann, title) }
    first = ann.get("/listings?limit=2")
    expect first.int_at("items.size") == 2 and first.text_at("items.0.title") == "一"
    rest = ann.get("/listings?from={first.text_at("next")}")
    expect rest.text_at("items.0.title") == "三" and rest.json_at("next") == "null"
  })
}

test "a listing with a restricted term is held, and its seller is shown each passage" {
  with_server(() => {
    (admin, ann) = (log_in("admin"), sign_up("ann"))
    _ = restrict(admin, "タバコ")
    _ = restrict(admin, "グッチ", "brand")
    expect submit(ann, "文庫本").text_at("status") == "published"

    held = submit(ann, "😀ﾀ･ﾊﾞ･ｺケース", "ぐっち製。たばこ付き")
    expect held.text_at("status") == "held" and held.int_at("flags.size") == 2
    expect held.text_at("flags.0.term") == "タバコ" and held.text_at("flags.1.kind") == "brand"
    expect held.json_at("flags.0.passages.0")
      == `{"field":"title","start":1,"end":7,"text":"ﾀ･ﾊﾞ･ｺ"}`
    expect held.json_at("flags.0.passages.1")
      == `{"field":"description","start":5,"end":8,"text":"たばこ"}`
    expect ann.get("/listings/{held.text_at("id")}").body == held.body
  })
}

test "a voicing mark after a term doesn't hide it, but one inside it makes another spelling" {
  with_market(prohibited: ["ナイフ", "タバコ"], (Market { ann, .. }) => {
    for (title, expected) in [
      ("ナイフ☆ﾟ", "ナイフ: title 0..3 ナイフ"),
      ("ナイフ (ﾟ∀ﾟ)", "ナイフ: title 0..3 ナイフ"),
      ("゛タバコ゛", "タバコ: title 1..4 タバコ"),
      ("たばご", "タバコ: title 0..3 たばご"),
      ("ﾀ･ﾊ･ﾞ･ｺ", "タバコ: title 0..7 ﾀ･ﾊ･ﾞ･ｺ"),
    ] {
      held = submit(ann, title)
      expect held.text_at("status") == "held" and passages(held) == [expected]
    }

    for title in ["タハコ", "ダバコ"] { expect submit(ann, title).text_at("status") == "published" }
  })
}

test "a term isn't hidden by white letters on black squares or circles" {
  with_market(brands: ["GUCCI"], (Market { ann, .. }) => {
    title = each("🅶🆄🅲🅲🅸", "🅖🅤🅒🅒🅘", "ⒼⓊⒸⒸⒾ")
    held = submit(ann, title)
    expect held.text_at("status") == "held" and passages(held) == ["GUCCI: title 0..5 {title}"]
  })
}

test "a term isn't hidden by 〇, or by a mark that Unicode counts as a letter" {
  with_market(prohibited: ["タバコ", "大麻"], (Market { ann, .. }) => {
    for (title, expected) in [
      ("大〇麻", "大麻: title 0..3 大〇麻"),
      ("タˇバˇコ", "タバコ: title 0..5 タˇバˇコ"),
    ] {
      held = submit(ann, title)
      expect held.text_at("status") == "held" and passages(held) == [expected]
    }

    expect submit(ann, "二〇二四年の手帳").text_at("status") == "published"
  })
}

type Padding = Text where it.char_count() <= 60

test "whatever is typed around them, both kinds of passage are sent with their exact positions" (
  before: Padding,
  after: Padding,
) {
  with_market(prohibited: ["象牙", "タバコ"], (Market { screener, ann, .. }) => {
    _ = reject(screener, submit(ann, "タバコ", "祖父の遺品整理で出てきた実印"))
    copied = "祖父ノ遺品☆整理ﾃﾞ出ﾃｷﾀ実印"
    held = submit(ann, "{before}象\n牙品{after}", "{after}品{copied}品{before}")

    (term_at, copy_at) = (before.char_count(), after.char_count() + 1)
    expect held.json_at("flags.0.passages").contains(passage("title", term_at, "象\n牙"))
    last = held.int_at("flags.size") - 1
    expect held.json_at("flags.{last}.passages").contains(passage("description", copy_at, copied))
  })
}

fn passage(field: Str, start: Int, text: Str) -> Text {
  json.object()
    .put("field", field)
    .put("start", start)
    .put("end", start + text.char_count())
    .put("text", text)
    .finish()
}

test "a correction is screened again" {
  with_market(prohibited: ["象牙"], (Market { screener, ann, .. }) => {
    path = path_of(give_verdict(screener, submit(ann, "象牙の箸"), "request_correction"))
    disguised = ann.put(path, wording("箸、象★牙"))
    expect disguised.text_at("status") == "held"
    expect disguised.text_at("flags.0.passages.0.text") == "象★牙"
    expect ann.put(path, wording("樹脂の箸")).text_at("status") == "published"
  })
}

test "a pass doesn't carry over to new words" {
  with_market(prohibited: ["象牙"], (Market { screener, ann, .. }) => {
    path = path_of(give_verdict(screener, submit(ann, "象牙色の箸"), "pass"))
    expect ann.put(path, wording("象牙の箸")).text_at("status") == "held"
  })
}

test "a screener can't pass words that the seller swaps in at the same time" {
  with_market(prohibited: ["象牙"], (Market { screener, ann, .. }) => {
    held = submit(ann, "象牙色の箸")
    _ = simulate(only: [], () => tasks.map_index(2, i => {
      if i == 0 {
        give_verdict(screener, held, "pass")
      } else {
        ann.put(path_of(held), wording("象牙の箸"))
      }
    }))

    now = ann.get(path_of(held))
    expect now.text_at("title") == "象牙の箸" and now.text_at("status") == "held"
  })
}

test "saving a published listing unchanged doesn't fend off its rejection" {
  with_market((Market { screener, ann, .. }) => {
    on_sale = submit(ann, "偽造免許証")
    expect on_sale.text_at("status") == "published" and on_sale.int_at("version") == 1
    for _ in 0..3 {
      saved = ann.put(path_of(on_sale), `{"title":"偽造免許証"}`)
      expect saved.status() == 200 and saved.int_at("version") == 1
    }

    expect give_verdict(screener, on_sale, "reject").status() == 200
  })
}

test "a genuine item stays published if it's saved unchanged, but not if it's respelled" {
  with_market(brands: ["グッチ"], (Market { screener, authenticator, .. }) => {
    bob = sign_up("bob")
    referred = give_verdict(screener, submit(bob, "グッチの財布"), "refer")
    path = path_of(give_verdict(authenticator, referred, "genuine"))
    saved = bob.put(path, wording("グッチの財布"))
    expect saved.text_at("status") == "published" and saved.int_at("version") == 3
    expect passages(saved) == ["グッチ: title 0..3 グッチ"]
    respelled = bob.put(path, wording("ｸﾞｯﾁの財布"))
    expect respelled.text_at("status") == "held" and respelled.int_at("version") == 4
  })
}

test "saving a listing unchanged screens it again if it isn't published" {
  with_market(prohibited: ["タバコ"], (Market { screener, ann, .. }) => {
    (held, bob) = (submit(ann, "タバコ柄のシャツ"), sign_up("bob"))
    version = each(1, 2)
    if version == 2 { _ = give_verdict(screener, held, "request_correction") }
    _ = rule_on(screener, appeal(bob, submit(bob, "タバコ柄の缶"), 0, "タバコ柄"), "upheld")
    saved = ann.put(path_of(held), wording("タバコ柄のシャツ"))
    expect saved.text_at("status") == "published" and saved.int_at("version") == version + 1
  })
}

test "however a listing went on sale, and whatever is restricted since, an unchanged save keeps it as it is" {
  with_market(brands: ["グッチ"], market => {
    Market { admin, screener, ann, .. } = market
    on_sale = put_on_sale(market, each(WayOnSale.all))
    if on_sale.int_at("flags.size") > 0 and each(false, true) { _ = appeal(ann, on_sale, 0) }
    if each(false, true) { _ = restrict(admin, "財布") }
    seen = ann.get(path_of(on_sale))
    saved = ann.put(path_of(seen), wording(seen.text_at("title")))
    expect saved.status() == 200 and saved.body == seen.body
    expect ann.get(path_of(seen)).body == seen.body

    statuses = simulate(only: [], () => tasks.map_index(2, i => {
      if i == 0 {
        ann.put(path_of(seen), wording(seen.text_at("title"))).status()
      } else {
        give_verdict(screener, seen, "reject").status()
      }
    }))

    expect statuses == [200, 200] or statuses == [409, 200]
  })
}
