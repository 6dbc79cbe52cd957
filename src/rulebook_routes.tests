import server/scenarios { TestClient, kill, start, wait }
import ./helpers {
  Market, appoint, give_verdict, log_in, path_of, reject, restrict, sign_up, submit, with_market,
  with_server, wording,
}

with scenarios

fn normalized(staff: TestClient, text: Str) -> Text {
  staff.post("/normalize", json.object().put("text", text).finish()).text_at("normalized")
}

test "staff add to the starting tables, and what they remove stays removed" {
  with_server(() => {
    admin = log_in("admin")
    expect admin.get("/tables").json_at("names") == `["kana","symbols","voicing","width"]`
    expect normalized(admin, "夕・ﾊﾞコ") == "夕ばこ"

    expect admin.put("/tables/lookalikes", `{"replace":{"夕":"タ"}}`).status() == 204
    expect admin.get("/tables/lookalikes").text_at("replace.夕") == "タ"
    expect normalized(admin, "夕・ﾊﾞコ") == "たばこ"

    expect admin.delete("/tables/symbols").status() == 204
    expect admin.delete("/tables/symbols").status() == 404
    kill()
    start([])
    expect normalized(admin, "夕・ﾊﾞコ") == "た・ばこ"
  })
}

test "a spelling is shown as normalizing like a term just when it's held for that term" {
  with_server(() => {
    (admin, ann) = (log_in("admin"), sign_up("ann"))
    (removed, term, typed) = each(
      ("kana", "タバコ", "ﾀﾊﾞｺ"),
      ("voicing", "タバコ", "ﾀﾊﾞｺ"),
      ("symbols", "タバコ", "ﾀﾊﾞｺ"),
      ("width", "大麻", "大\u{2fa15}"),
    )
    expect admin.delete("/tables/{removed}").status() == 204
    _ = restrict(admin, term)

    shown = admin.get("/terms").text_at("items.0.normalized")
    expect normalized(admin, term) == shown
    expect (normalized(admin, typed) == shown) == (submit(ann, typed).text_at("status") == "held")
  })
}

test "a table that can't be merged is refused, and names the character" {
  with_server(() => {
    admin = log_in("admin")
    clash = admin.put("/tables/bad", `{"replace":{"タ":"夕"}}`)
    expect clash.status() == 409 and clash.text_at("error") == "conflict"
    expect clash.text_at("field") == "replace.タ"
    expect admin.put("/tables/bad", `{"replace":{"た":"タ"}}`).text_at("error") == "endless"
    expect admin.put("/tables/bad", `{"replace":{"ｶﾞ":"ガ"}}`).status() == 400
    expect admin.put("/tables/bad", `{"replace":{"":"ガ"}}`).status() == 400
    expect admin.get("/tables/bad").status() == 404
  })
}

test "there's room for 46 tables besides the starting four, and one can still be replaced then" {
  set_time_limit(120s)
  with_market(prohibited: ["タバコ", "象牙"], (Market { admin, .. }) => {
    for number in 1..=46 { expect admin.put("/tables/t{number}", "\{}").status() == 204 }
    refused = admin.put("/tables/t47", "\{}")
    expect refused.status() == 409 and refused.text_at("error") == "too_many_tables"
    expect admin.get("/tables/t47").status() == 404
    expect admin.put("/tables/t46", "\{}").status() == 204
  })
}

test "screeners can read the tables, and only an admin can edit them" {
  with_server(() => {
    screener = appoint("sato", "screener")
    expect screener.get("/tables/kana").text_at("replace.ア") == "あ"
    expect screener.put("/tables/kana", "\{}").status() == 403
    expect screener.delete("/tables/kana").status() == 403
    expect sign_up("ann").get("/tables/kana").status() == 403
  })
}

test "a term needs letters of its own, and only an admin adds or removes one" {
  with_server(() => {
    (admin, screener) = (log_in("admin"), appoint("sato", "screener"))
    id = restrict(admin, "タバコ")
    expect screener.get("/terms").text_at("items.0.normalized") == "たばこ"
    expect admin.post("/terms", `{"text":"ﾀﾊﾞｺ","kind":"brand"}`).text_at("error")
      == "duplicate_term"
    expect admin.post("/terms", `{"text":"☆・","kind":"brand"}`).status() == 400
    expect screener.post("/terms", `{"text":"象牙","kind":"prohibited"}`).status() == 403
    expect screener.delete("/terms/{id}").status() == 403
    expect sign_up("ann").get("/terms").status() == 403
    expect admin.delete("/terms/{id}").status() == 204
    expect admin.delete("/terms/{id}").status() == 404
  })
}

test "terms follow the tables, and no table may erase one" {
  with_server(() => {
    admin = log_in("admin")
    _ = restrict(admin, "銃")
    expect admin.put("/tables/readings", `{"replace":{"銃":"ジュウ"}}`).status() == 204
    expect admin.get("/terms").text_at("items.0.normalized") == "じゆう"
    expect admin.put("/tables/readings", `{"replace":{"銃":"☆"}}`).text_at("error") == "erases_term"
    expect normalized(admin, "銃") == "じゆう"
  })
}

test "a finding of genuine waits for the rejections to catch up, but a pass or an unchanged save doesn't" {
  with_market(
    prohibited: ["象牙"],
    brands: ["グッチ"],
    (Market { admin, screener, authenticator, ann }) => {
      // These are twelve batches, and the background job gets through one or two during a request.
      for _ in 0..120 {
        _ = reject(screener, submit(ann, "象牙", "😀".repeat(5_000)))
      }

      (held, stale) = (submit(ann, "象牙色の箸"), submit(ann, "グッチの財布"))
      referred = give_verdict(screener, stale, "refer")
      expect admin.delete("/tables/kana").status() == 204
      early = give_verdict(authenticator, referred, "genuine")
      expect early.status() == 503 and early.header("retry-after") == "1"
      expect give_verdict(authenticator, stale, "genuine").text_at("error") == "stale_version"
      expect give_verdict(screener, held, "pass").text_at("status") == "published"
      expect ann.put(path_of(held), wording("象牙色の箸")).status() == 200
      expect give_verdict(authenticator, referred, "genuine").status() == 503

      wait(1m)
      expect give_verdict(authenticator, referred, "genuine").text_at("status") == "published"
    },
  )
}

test "whatever fails while the tables change, no rejection is missed" {
  set_time_limit(120s)
  with_market(prohibited: ["象牙"], (Market { admin, screener, ann, .. }) => {
    // These are more than one batch, so the last rejection is left to the background job.
    for _ in 0..11 {
      _ = reject(screener, submit(ann, "象牙", "😀".repeat(5_000)))
    }

    _ = reject(screener, submit(ann, "象牙", "ハンコケースセット"))

    again = wording("ハンコケースセット")
    during = simulate(() => {
      _ = admin.delete("/tables/kana")
      ann.post("/listings", again)
    })

    if during.end is :status(201) { expect during.text_at("status") == "held" }
    wait(1m)
    expect ann.post("/listings", again).text_at("flags.0.kind") == "resemblance"
  })
}
