import server/scenarios { TestClient, kill, start }
import ./helpers { Market, put_stock, with_market }

with scenarios

const thanks = "ご覧いただきありがとうございます"

fn listed(staff: TestClient) -> List<Text> {
  json.decode<StockList>(staff.get("/stock-phrases").body).phrases
}

test "the list starts empty, and is stored as typed, in order and with its repeats" {
  with_market((Market { admin, screener, .. }) => {
    expect screener.get("/stock-phrases").body == `{"phrases":[]}`
    typed: List<Text> = [" 送料込ﾐ！", thanks, "即購入OK", thanks]
    expect put_stock(admin, typed).status() == 204
    kill()
    start([])
    expect listed(screener) == typed and listed(admin) == typed
    expect put_stock(admin, ["美品"]).status() == 204 and listed(screener) == ["美品"]
  })
}

test "screeners can read the list, and only an admin can replace it" {
  with_market((Market { admin, screener, authenticator, ann }) => {
    _ = put_stock(admin, [thanks])
    for other in [screener, authenticator, ann] {
      expect put_stock(other, ["美品"]).status() == 403 and put_stock(other, [""]).status() == 403
    }

    for other in [authenticator, ann] { expect other.get("/stock-phrases").status() == 403 }
    expect listed(screener) == [thanks]
  })
}

test "a list is refused whole if it's beyond the limits, or a phrase has no letters" {
  set_time_limit(120s)
  with_market((Market { admin, .. }) => {
    _ = put_stock(admin, [thanks])
    for bad in ["☆！", "", "本".repeat(201)] {
      refusal = put_stock(admin, ["美品", bad])
      expect refusal.status() == 400 and refusal.text_at("field") == "phrases[1]"
    }

    expect put_stock(admin, List.filled(1_001, "本")).status() == 400
    expect admin.put("/stock-phrases", each("\{}", `{"phrases":null}`)).status() == 400
    expect listed(admin) == [thanks]

    longest = List.filled(1_000, "本".repeat(200))
    expect put_stock(admin, longest).status() == 204 and listed(admin) == longest
  })
}

test "a table may leave a stock phrase with no letters, and it stays listed" {
  with_market((Market { admin, .. }) => {
    _ = put_stock(admin, ["美品"])
    expect admin.put("/tables/more", `{"replace":{"美":"","品":""}}`).status() == 204
    expect listed(admin) == ["美品"]
  })
}
