import server/scenarios { anonymous }
import ./helpers { sign_up, submit, with_server, wording }

with scenarios

test "a listing keeps its words as they were typed" {
  with_server(() => {
    reply = submit(sign_up("ann"), "ﾃﾞﾆﾑ ジャケット", "美品です。\n")
    expect reply.text_at("title") == "ﾃﾞﾆﾑ ジャケット"
    expect reply.text_at("description") == "美品です。\n"
  })
}

test "a listing needs a signed-in seller, and words within the limits" {
  with_server(() => {
    ann = sign_up("ann")
    expect anonymous().post("/listings", wording("本")).status() == 401
    expect ann.post("/listings", wording("")).status() == 400
    expect ann.post("/listings", wording("本".repeat(201))).status() == 400
    expect ann.post("/listings", wording("本", "本".repeat(5_001))).status() == 400
    _ = submit(ann, "本".repeat(200), "本".repeat(5_000))
  })
}
