import server/scenarios
import ./helpers { Market, appeal, path_of, sign_up, submit, with_market, wording }

with scenarios

test "an appeal's phrase has to be in the listing, around the term, and longer than it" {
  with_market((Market { ann, .. }) => {
    held = submit(ann, "箸", "象牙色のタバコ入れ")
    for phrase in ["象牙", "★象・牙★", "象牙風", "タバコ入れ", "牙色の", "☆"] {
      expect appeal(ann, held, 0, phrase).text_at("error") == "bad_phrase"
    }

    expect appeal(ann, held, each(-1, 2), "象牙色").status() == 400
    appealed = appeal(ann, held, 0, "象牙色ノ")
    expect appealed.status() == 201 and appealed.text_at("status") == "held"
    expect appealed.text_at("open_appeal.term") == "象牙"
    expect appealed.text_at("open_appeal.phrase") == "象牙色ノ"
  })
}

test "only its seller appeals, one flag at a time, and an edit drops the appeal" {
  with_market((Market { screener, ann, .. }) => {
    held = submit(ann, "象牙色のタバコ入れ")
    expect appeal(sign_up("bo"), held, 0).status() == 404
    expect appeal(screener, held, 0).status() == 403

    appealed = appeal(ann, held, 0)
    expect appeal(ann, held, 1).text_at("error") == "stale_version"
    expect appeal(ann, appealed, 1).text_at("error") == "already_appealed"
    expect not ann.put(path_of(held), wording("象牙の箸")).contains("open_appeal")
  })
}
