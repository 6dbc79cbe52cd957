import server/scenarios { TestClient, kill, start }
import ./helpers { appoint, log_in, sign_up, with_server }

with scenarios

fn normalized(staff: TestClient, text: Str) -> Text {
  staff.post("/normalize", json.object().put("text", text).finish()).text_at("normalized")
}

test "staff add to the starting tables, and what they remove stays removed" {
  with_server(() => {
    admin = log_in("admin")
    expect admin.get("/tables").json_at("names") == `["kana","symbols","voicing","width"]`
    expect normalized(admin, "夕・ﾊﾞコ") == "夕ばこ"

    expect admin.put("/tables/lookalikes", `{"replace":{"夕":"タ"}}`).status() == 204
    expect admin.get("/tables/lookalikes").text_at("replace.夕") == "タ"
    expect normalized(admin, "夕・ﾊﾞコ") == "たばこ"

    expect admin.delete("/tables/symbols").status() == 204
    expect admin.delete("/tables/symbols").status() == 404
    kill()
    start([])
    expect normalized(admin, "夕・ﾊﾞコ") == "た・ばこ"
  })
}

test "a table that can't be merged is refused, and names the character" {
  with_server(() => {
    admin = log_in("admin")
    clash = admin.put("/tables/bad", `{"replace":{"タ":"夕"}}`)
    expect clash.status() == 409 and clash.text_at("error") == "conflict"
    expect clash.text_at("field") == "replace.タ"
    expect admin.put("/tables/bad", `{"replace":{"た":"タ"}}`).text_at("error") == "endless"
    expect admin.put("/tables/bad", `{"replace":{"ｶﾞ":"ガ"}}`).status() == 400
    expect admin.put("/tables/bad", `{"replace":{"":"ガ"}}`).status() == 400
    expect admin.get("/tables/bad").status() == 404
  })
}

test "screeners can read the tables, and only an admin can edit them" {
  with_server(() => {
    screener = appoint("sato", "screener")
    expect screener.get("/tables/kana").text_at("replace.ア") == "あ"
    expect screener.put("/tables/kana", "\{}").status() == 403
    expect screener.delete("/tables/kana").status() == 403
    expect sign_up("ann").get("/tables/kana").status() == 403
  })
}
