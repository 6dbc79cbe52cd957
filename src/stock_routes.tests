import tasks
import server/private_rows { Private }
import server/saved_state
import server/scenarios { Reply, TestClient, kill, start, wait }
import ./listing { Listing, Wording }
import ./roles { Role }
import ./helpers {
  Market, appeal, give_verdict, passages, path_of, put_stock, reject, rule_on, sign_up, submit,
  with_market, wording,
}

with scenarios

const thanks = "ご覧いただきありがとうございます"
const warning = "素人保管のため神経質な方はご遠慮ください"

fn listed(staff: TestClient) -> List<Text> {
  json.decode<StockList>(staff.get("/stock-phrases").body).phrases
}

fn reject_seal(market: Market) {
  description = "{thanks}。祖父の遺品の実印です。{warning}。"
  _ = reject(market.screener, submit(market.ann, "天然素材の印鑑", description))
}

// Submits a listing, and returns it as a screener sees it.
fn screened(market: Market, title: Str, description: Str = "") -> Reply {
  market.screener.get(path_of(submit(market.ann, title, description)))
}

// The score of a listing that's held only for a resemblance, or else its status.
fn score(listing: Reply) -> Text {
  if listing.text_at("status") != "held" { return listing.text_at("status") }
  expect listing.int_at("flags.size") == 1
  "{listing.int_at("flags.0.percent")}%"
}

fn result(market: Market, title: Str, description: Str = "") -> Text {
  score(screened(market, title, description))
}

test "the list starts empty, and is stored as typed, in order and with its repeats" {
  with_market((Market { admin, screener, .. }) => {
    expect screener.get("/stock-phrases").body == `{"phrases":[]}`
    typed: List<Text> = [" 送料込ﾐ！", thanks, "即購入OK", thanks]
    expect put_stock(admin, typed).status() == 204
    kill()
    start([])
    expect listed(screener) == typed and listed(admin) == typed
    expect put_stock(admin, ["美品"]).status() == 204 and listed(screener) == ["美品"]
  })
}

test "screeners can read the list and the suggestions, and only an admin can replace the list" {
  with_market((Market { admin, screener, authenticator, ann }) => {
    _ = put_stock(admin, [thanks])
    for other in [screener, authenticator, ann] {
      expect put_stock(other, ["美品"]).status() == 403 and put_stock(other, [""]).status() == 403
    }

    for path in ["/stock-phrases", "/stock-phrases/suggestions"] {
      for other in [authenticator, ann] { expect other.get(path).status() == 403 }
      for staff in [screener, admin] { expect staff.get(path).status() == 200 }
    }

    expect listed(screener) == [thanks]
  })
}

test "a list is refused whole if it's beyond the limits, or a phrase has no letters" {
  set_time_limit(120s)
  with_market((Market { admin, .. }) => {
    _ = put_stock(admin, [thanks])
    for bad in ["☆！", "", "本".repeat(201)] {
      refusal = put_stock(admin, ["美品", bad])
      expect refusal.status() == 400 and refusal.text_at("field") == "phrases[1]"
    }

    expect put_stock(admin, List.filled(1_001, "本")).status() == 400
    expect admin.put("/stock-phrases", each("\{}", `{"phrases":null}`)).status() == 400
    expect listed(admin) == [thanks]

    longest = List.filled(1_000, "本".repeat(200))
    expect put_stock(admin, longest).status() == 204 and listed(admin) == longest
  })
}

test "a table may leave a stock phrase with no letters, and it stays listed and matches nothing" {
  with_market(market => {
    admin = market.admin
    _ = put_stock(admin, ["美品"])
    expect admin.put("/tables/more", `{"replace":{"美":"","品":""}}`).status() == 204
    expect listed(admin) == ["美品"]

    _ = reject(market.screener, submit(market.ann, "革の財布"))
    expect result(market, "革の財布美品") == "100%" and result(market, "本") == "published"
  })
}

test "listed courtesies neither hold an innocent listing nor hide a rejected item" {
  with_market(market => {
    reject_seal(market)
    (courtesies, item) = ("{thanks}。{warning}。", "祖父の遺品の実印です。")
    earlier = [screened(market, "絵本3冊", courtesies), screened(market, "白い印鑑", item)]
    expect score(earlier[0]) == "76%" and score(earlier[1]) == "published"

    _ = put_stock(market.admin, [thanks, warning])
    for listing in earlier {
      expect market.screener.get(path_of(listing)).body == listing.body
    }

    expect result(market, "絵本3冊", courtesies) == "published"
    again = screened(market, "白い印鑑", item)
    expect score(again) == "72%"
    expect passages(again)
      == ["resemblance: title 2..4 印鑑", "resemblance: description 0..9 祖父の遺品の実印で"]

    _ = put_stock(market.admin, [])
    expect result(market, "絵本3冊", courtesies) == "76%"
    expect result(market, "白い印鑑", item) == "published"
  })
}

test "a passage breaks at a stock phrase, and an exception names the wording with it" {
  with_market(market => {
    reject_seal(market)
    _ = put_stock(market.admin, [thanks, warning])
    padded = "祖父の遺品の☆ご覧ｲﾀﾀﾞｷアリガトウございます！実印です"
    held = screened(market, "天然素材の印鑑", padded)
    expect score(held) == "100%"
    expect passages(held) == [
      "resemblance: title 0..7 天然素材の印鑑",
      "resemblance: description 0..6 祖父の遺品の",
      "resemblance: description 25..28 実印で",
    ]

    expect score(rule_on(market.screener, appeal(market.ann, held, 0), "upheld")) == "published"
    expect result(market, "天然素材の印鑑", padded) == "published"
    expect result(market, "天然素材の印鑑", "祖父の遺品の実印です") == "100%"
  })
}

test "a stock phrase neither hides a term nor makes one, and staff still see it normalized" {
  with_market(prohibited: ["タバコ"], (Market { admin, ann, .. }) => {
    _ = put_stock(admin, ["タバコは吸いません", warning])
    expect passages(submit(ann, "上着", "タバコは吸いません。"))
      == ["タバコ: description 0..3 タバコ"]
    expect submit(ann, "上着", "タバ{warning}コ").text_at("status") == "published"
    expect admin.post("/normalize", `{"text":"タバコは吸いません"}`).text_at("normalized")
      == "たばこは吸いません"
  })
}

test "overlapping phrases are taken out once, and listings with nothing left are alike" {
  with_market(market => {
    _ = reject(market.screener, submit(market.ann, "革の財布"))
    _ = put_stock(market.admin, ["送料込み", "込みです", "バック"])
    for title in ["革の財布 送料込みです", "革の財布バック"] {
      expect result(market, title) == "100%"
    }

    for title in ["革の財布バッグ", "革の財布バ送料込みック"] {
      expect result(market, title) == "75%"
    }

    bare = screened(market, "送料込み")
    expect score(bare) == "published"
    _ = reject(market.screener, bare)
    other = screened(market, "バック")
    expect score(other) == "100%" and passages(other).is_empty()
  })
}

test "stock phrases follow the tables, and are still listed as typed" {
  with_market(market => {
    reject_seal(market)
    typed: List<Text> = ["ご覧頂きありがとうございます", warning]
    _ = put_stock(market.admin, typed)
    expect result(market, "絵本3冊", "{thanks}。") == "60%"

    expect market.admin.put("/tables/readings", `{"replace":{"頂":"いただ"}}`).status() == 204
    kill()
    start([])
    expect listed(market.screener) == typed
    expect result(market, "絵本3冊", "{thanks}。") == "published"
  })
}

test "whatever fails while the list changes, no rejection is missed" {
  set_time_limit(120s)
  with_market(prohibited: ["象牙"], market => {
    // These are more than one batch, so the last rejection is left to the background job.
    for _ in 0..11 {
      _ = reject(market.screener, submit(market.ann, "象牙", "😀".repeat(5_000)))
    }

    _ = reject(market.screener, submit(market.ann, "印鑑", thanks + warning))

    // Either list finds this, unless the rejection's fingerprint goes by the other.
    again = wording("印鑑", thanks + warning)
    during = simulate(() => tasks.map_index(2, i => {
      if i == 0 { _ = put_stock(market.admin, [thanks, warning]) }

      market.ann.post("/listings", again)
    }))

    for reply in during {
      if reply.end is :status(201) { expect reply.text_at("status") == "held" }
    }

    wait(1m)
    expect result(market, "印鑑", thanks + warning) == "100%"
  })
}

fn suggested(staff: TestClient) -> Text { staff.get("/stock-phrases/suggestions").json_at("items") }

test "the sentences that three sellers have published are suggested, until they're listed" {
  with_market(prohibited: ["タバコ"], (Market { admin, screener, ann, .. }) => {
    (bob, cat, dan) = (sign_up("bob"), sign_up("cat"), sign_up("dan"))
    _ = submit(ann, "本", "即購入OKです。送料込み！美品")
    _ = submit(bob, "本", "即購入ＯＫです！送料込み。美品")
    _ = submit(ann, "本", "美品")
    cats = submit(cat, "本", "送料込み。即購入okです")
    _ = submit(dan, "本", "送料込み")
    expect submit(dan, "タバコ", "美品").text_at("status") == "held"
    expect screener.get("/stock-phrases/suggestions").body
      == `{"items":[{"text":"送料込み","sellers":4},{"text":"即購入okです","sellers":3}]}`

    _ = put_stock(admin, ["送料", "込み"])
    expect suggested(screener) == `[{"text":"即購入okです","sellers":3}]`
    _ = cat.delete(path_of(cats))
    expect suggested(screener) == "[]"
  })
}

test "neither an edit nor a pass makes a listing newer, and its title isn't read" {
  with_market(prohibited: ["タバコ"], (Market { screener, ann, .. }) => {
    edited = submit(ann, "本")
    passed = submit(sign_up("bob"), "タバコ", "送料込ﾐ")
    _ = submit(sign_up("cat"), "本", "送料込み")
    _ = submit(sign_up("dan"), "送料込み")
    _ = ann.put(path_of(edited), wording("本", "送料込ミ"))
    _ = give_verdict(screener, passed, "pass")
    expect suggested(screener) == `[{"text":"送料込み","sellers":3}]`
  })
}

test "suggestions read the newest 2,000 of the listings that are published" {
  var market = State {}
  for number in 10_000..12_100 {
    new = Listing(Wording { title: "本", description: "{number}" }, [], Moment.epoch())
    status: Status = if number < 12_050 { :published } else { :held }
    market.listings.put("{number}", Private("ann", Listing { ..new, status }))
  }

  viewer = access.writer_for(saved_state.fake_tx("sato", Moment.epoch(), Role.screener.rank))
  expect latest_published(market, viewer).map(source => "{source.description}")
    == List.filled_by(2_000, at => "{12_049 - at}")
}
