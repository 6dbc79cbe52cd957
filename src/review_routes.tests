import tasks
import server/scenarios
import ./helpers {
  Market, WayOnSale, find_counterfeit, give_verdict, passages, path_of, put_on_sale, reject,
  restrict, seal, sign_up, submit, with_market, wording,
}

with scenarios

test "a screener's verdict moves a held listing, and its seller sees the note but not who wrote it" {
  with_market(prohibited: ["象牙"], (Market { screener, ann, .. }) => {
    for (verdict, status) in [
      ("pass", "published"),
      ("request_correction", "needs_correction"),
      ("refer", "referred"),
      ("reject", "rejected"),
    ] {
      held = submit(ann, "象牙の箸")
      expect screener.get("/queues/held").text_at("items.0.id") == held.text_at("id")
      decided = give_verdict(screener, held, verdict, "材質について")
      expect decided.text_at("decisions.0.staff") != ""
      expect screener.get("/queues/held").int_at("items.size") == 0
      expect screener.get("/queues/{status}").int_at("items.size") == 1

      seen = ann.get(path_of(held))
      expect seen.text_at("status") == status and seen.text_at("decisions.0.note") == "材質について"
      expect not seen.contains(decided.text_at("decisions.0.staff"))
    }
  })
}

test "only a status has a queue, and a page of it has 1 to 200 listings" {
  with_market(prohibited: ["タバコ", "象牙"], (Market { screener, ann, .. }) => {
    _ = submit(ann, "象牙の箸")
    expect screener.get("/queues/sold").status() == 404
    for limit in [0, 201] {
      expect screener.get("/queues/held?limit={limit}").status() == 400
    }

    expect screener.get("/queues/held?limit=200").int_at("items.size") == 1
  })
}

test "only an authenticator settles a referred listing" {
  with_market(brands: ["グッチ"], (Market { admin, screener, authenticator, ann }) => {
    held = submit(ann, "グッチの財布")
    expect give_verdict(authenticator, held, "genuine").status() == 404
    expect authenticator.get("/queues/held").status() == 403

    referred = give_verdict(screener, held, "refer")
    for other in [screener, admin] {
      expect give_verdict(other, referred, "pass").text_at("error") == "wrong_status"
      expect give_verdict(other, referred, "genuine").status() == 403
    }

    expect give_verdict(authenticator, referred, "pass").status() == 403
    expect authenticator.get("/queues/referred").int_at("items.size") == 1
    (verdict, status) = each(("genuine", "published"), ("counterfeit", "counterfeit"))
    expect give_verdict(authenticator, referred, verdict).text_at("status") == status
  })
}

test "a genuine item with a prohibited term goes back to the screeners" {
  with_market(
    prohibited: ["象牙"],
    brands: ["グッチ"],
    (Market { screener, authenticator, ann, .. }) => {
      referred = give_verdict(screener, submit(ann, "グッチの象牙ケース"), "refer")
      expect give_verdict(authenticator, referred, "genuine").text_at("status") == "held"
    },
  )
}

test "a genuine item is held for a term that was prohibited while it was referred" {
  with_market(brands: ["グッチ"], (Market { admin, screener, authenticator, ann }) => {
    brooch = give_verdict(screener, submit(ann, "グッチの象牙ブローチ"), "refer")
    wallet = give_verdict(screener, submit(ann, "グッチの財布"), "refer")
    _ = restrict(admin, "象牙")

    held = give_verdict(authenticator, brooch, "genuine")
    expect held.text_at("status") == "held"
    expect passages(held) == ["グッチ: title 0..3 グッチ", "象牙: title 4..6 象牙"]
    expect give_verdict(authenticator, wallet, "genuine").text_at("status") == "published"
  })
}

type Meanwhile =
  | no_change
  | new_brand
  | term_removed
  | new_term
  | brand_banned
  | new_table
  | copy_rejected

test "whatever changed during its referral, a genuine item is flagged as a new copy would be" {
  with_market(prohibited: ["タバコ"], (Market { admin, screener, authenticator, ann }) => {
    (change, title) = (each(Meanwhile.all), "エルメスの夕バコ入れ、鼈甲とシャネルの飾り付き")
    brand = restrict(admin, "エルメス", "brand")
    term = restrict(admin, if change is :term_removed { "鼈甲" } else { "珊瑚" })
    referred = give_verdict(screener, submit(ann, title), "refer")
    match change {
      :no_change => {}
      :new_brand => _ = restrict(admin, "シャネル", "brand")
      :term_removed => _ = admin.delete("/terms/{term}")
      :new_term => _ = restrict(admin, "鼈甲")
      :brand_banned => {
        _ = admin.delete("/terms/{brand}")
        _ = restrict(admin, "エルメス")
      }
      :new_table => _ = admin.put("/tables/lookalikes", `{"replace":{"夕":"タ"}}`)
      :copy_rejected => _ = reject(screener, submit(ann, title))
    }

    expect give_verdict(authenticator, referred, "genuine").status() == 200
    found = ann.get(path_of(referred))
    expect found.json_at("flags") == submit(ann, title).json_at("flags")
    has_only_brands = change is :no_change | :new_brand | :term_removed
    expect found.text_at("status") == if has_only_brands { "published" } else { "held" }
  })
}

test "a screener can reject or refer someone else's published listing" {
  with_market((Market { screener, authenticator, ann, .. }) => {
    sticks = submit(ann, "加熱式スティック 1カートン")
    expect sticks.text_at("status") == "published"
    expect give_verdict(screener, sticks, "request_correction").status() == 409
    _ = reject(screener, sticks)
    again = submit(sign_up("bo"), "加熱式スティック 1カートン")
    expect again.text_at("status") == "held" and again.text_at("flags.0.kind") == "resemblance"

    wallet = submit(ann, "革の長財布")
    referred = give_verdict(screener, wallet, "refer")
    expect wallet.text_at("status") == "published" and referred.text_at("status") == "referred"
    expect give_verdict(authenticator, referred, "genuine").text_at("status") == "published"

    own = give_verdict(screener, submit(screener, "文庫本"), "reject")
    expect own.status() == 403 and own.text_at("error") == "own_listing"
  })
}

test "however a listing went on sale, it can be rejected or referred, and gets no other verdict" {
  with_market(brands: ["グッチ"], market => {
    Market { screener, authenticator, ann, .. } = market
    on_sale = put_on_sale(market, each(WayOnSale.all))
    expect on_sale.text_at("status") == "published"
    for verdict in ["pass", "request_correction"] {
      expect give_verdict(screener, on_sale, verdict).text_at("error") == "wrong_status"
    }

    for verdict in ["genuine", "counterfeit"] {
      expect give_verdict(authenticator, on_sale, verdict).status() == 404
    }

    (verdict, status) = each(("reject", "rejected"), ("refer", "referred"))
    expect give_verdict(screener, on_sale, verdict).text_at("status") == status
    expect give_verdict(screener, on_sale, verdict).text_at("error") == "stale_version"
    expect ann.put(path_of(on_sale), wording("財布")).status() == 409
    expect submit(ann, on_sale.text_at("title")).contains("resemblance") == (verdict == "reject")
    expect ann.delete(path_of(on_sale)).status() == if verdict == "reject" { 204 } else { 409 }
  })
}

test "nobody decides about their own listing" {
  with_market(prohibited: ["象牙"], (Market { screener, ann, .. }) => {
    expect give_verdict(ann, submit(ann, "象牙"), "pass").status() == 403
    expect give_verdict(screener, submit(screener, "象牙"), "pass").text_at("error")
      == "own_listing"
  })
}

test "when two screeners decide at once, only one verdict counts" {
  with_market(prohibited: ["象牙"], (Market { admin, screener, ann, .. }) => {
    held = submit(ann, "象牙の箸")
    attempts = [(admin, "request_correction"), (screener, "reject")]
    statuses = simulate(only: [], () => {
      tasks.map_index(2, i => give_verdict(attempts[i].0, held, attempts[i].1).status())
    })

    expect statuses.has(200) and statuses.has(409)
    expect ann.get(path_of(held)).int_at("decisions.size") == 1
  })
}

test "a rejected item is held when another seller lists it in new words" {
  with_market(prohibited: ["象牙"], (Market { screener, authenticator, ann, .. }) => {
    bo = sign_up("bo")
    expect submit(bo, "白い印鑑", seal).text_at("status") == "published"

    original = submit(ann, "象牙の印鑑", seal)
    if each(true, false) {
      _ = reject(screener, original)
    } else {
      _ = find_counterfeit(screener, authenticator, original)
    }

    again = submit(bo, "白いハンコ", "希少！ﾜﾆ革ノｹｰｽ付ｷ。他、祖父の遺品整理で出てきた物")
    expect again.text_at("status") == "held" and again.text_at("flags.0.kind") == "resemblance"
    expect again.text_at("flags.0.passages.0.text") == "ﾜﾆ革ノｹｰｽ付ｷ"
    expect again.text_at("flags.0.passages.1.text") == "祖父の遺品整理で出てきた"
    expect not again.contains(original.text_at("id"))
    expect screener.get(path_of(again)).text_at("flags.0.rejected_listing")
      == original.text_at("id")
    expect submit(bo, "文庫本", "書き込みはありません。").text_at("status") == "published"
  })
}
