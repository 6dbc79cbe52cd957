// Steps that the tests of a whole server share. fixtures.tests has values for the other tests.
import json
import server/scenarios { Reply, TestClient, anonymous, as_user }
import ./main

// A description that's long enough for a resemblance to be found, whatever the title.
pub const seal = "祖父の遺品整理で出てきた実印です。直径15mm、ワニ革のケース付き。"

pub fn with_server(scene: fn()) {
  scenarios.run(main.main, settings: ["ADMIN_NAME=admin", "ADMIN_PASSWORD=admin password"], scene)
}

pub fn sign_up(name: Str) -> TestClient {
  as_user(name).with_login(anonymous().post("/join", "name={name}&password={name}+password", :form))
}

pub fn log_in(name: Str) -> TestClient {
  as_user(name)
    .with_login(anonymous().post("/login", "name={name}&password={name}+password", :form))
}

// Signs someone up, and has the admin give them a role.
pub fn appoint(name: Str, role: Str) -> TestClient {
  joined = anonymous().post("/join", "name={name}&password={name}+password", :form)
  body = json.object().put("role", role).finish()
  expect log_in("admin").put("/members/{joined.text_at("id")}/role", body).status() == 204
  as_user(name).with_login(joined)
}

// Returns the new term's id.
pub fn restrict(admin: TestClient, text: Str, kind: Str = "prohibited") -> Text {
  admin.post("/terms", json.object().put("text", text).put("kind", kind).finish()).text_at("id")
}

pub fn put_stock(staff: TestClient, phrases: List<Text>) -> Reply {
  staff.put("/stock-phrases", json.object().put("phrases", phrases).finish())
}

pub fn wording(title: Str, description: Str = "") -> Text {
  json.object().put("title", title).put("description", description).finish()
}

pub fn submit(seller: TestClient, title: Str, description: Str = "") -> Reply {
  reply = seller.post("/listings", wording(title, description))
  expect reply.status() == 201
  reply
}

pub fn path_of(listing: Reply) -> Text { "/listings/{listing.text_at("id")}" }

// Each passage of each flag, as in "タバコ: title 1..4 たばこ" or "resemblance: title 2..4 印鑑".
pub fn passages(listing: Reply) -> List<Text> {
  var found = List<Text>()
  for flag in 0..listing.int_at("flags.size") {
    kind = listing.text_at("flags.{flag}.kind")
    reason = if kind == "resemblance" { kind } else { listing.text_at("flags.{flag}.term") }
    for number in 0..listing.int_at("flags.{flag}.passages.size") {
      at = "flags.{flag}.passages.{number}"
      span = "{listing.int_at("{at}.start")}..{listing.int_at("{at}.end")}"
      found.push("{reason}: {listing.text_at("{at}.field")} {span} {listing.text_at("{at}.text")}")
    }
  }

  found
}

// Gives a verdict on the version of the listing that's in the reply.
pub fn give_verdict(staff: TestClient, listing: Reply, verdict: Str, note: Str = "") -> Reply {
  body = json.object().put("version", listing.int_at("version")).put("verdict", verdict)
  staff.post("{path_of(listing)}/decisions", body.put("note", note).finish())
}

pub fn reject(screener: TestClient, listing: Reply, note: Str = "") -> Reply {
  rejected = give_verdict(screener, listing, "reject", note)
  expect rejected.status() == 200 and rejected.text_at("status") == "rejected"
  rejected
}

// Refers the listing first.
pub fn find_counterfeit(screener: TestClient, authenticator: TestClient, listing: Reply) -> Reply {
  found = give_verdict(authenticator, give_verdict(screener, listing, "refer"), "counterfeit")
  expect found.status() == 200 and found.text_at("status") == "counterfeit"
  found
}

pub fn appeal(seller: TestClient, listing: Reply, flag: Int, phrase: Text? = none) -> Reply {
  body = json.object().put("version", listing.int_at("version")).put("flag", flag)
  seller.post("{path_of(listing)}/appeals", body.put("phrase", phrase).finish())
}

pub fn rule_on(staff: TestClient, listing: Reply, outcome: Str, overturn: Bool? = none) -> Reply {
  var body = json.object().put("version", listing.int_at("version")).put("outcome", outcome)
  if overturn is some(said) { body = body.put("overturn", said) }
  staff.post("{path_of(listing)}/rulings", body.finish())
}

pub data Market {
  admin: TestClient,
  screener: TestClient,
  authenticator: TestClient,
  ann: TestClient,
}

// Runs a scene with one person in each role, and these terms, which are added in this order.
pub fn with_market(prohibited: [Str] = [], brands: [Str] = [], scene: fn(Market)) {
  with_server(() => {
    admin = log_in("admin")
    for text in prohibited { _ = restrict(admin, text) }
    for text in brands { _ = restrict(admin, text, "brand") }
    scene(Market {
      admin,
      screener: appoint("sato", "screener"),
      authenticator: appoint("abe", "authenticator"),
      ann: sign_up("ann"),
    })
  })
}

pub type WayOnSale = clean | edited | passed | excused | found_genuine

// One of Ann's listings, in a market where グッチ is a brand.
pub fn put_on_sale(market: Market, way: WayOnSale) -> Reply {
  Market { screener, authenticator, ann, .. } = market
  first = submit(ann, if way is :clean { "革の長財布" } else { "グッチ風の長財布" })
  match way {
    :clean => first
    :edited => ann.put(path_of(first), wording("革の長財布"))
    :passed => give_verdict(screener, first, "pass")
    :excused => rule_on(screener, appeal(ann, first, 0, "グッチ風"), "upheld")
    :found_genuine => give_verdict(authenticator, give_verdict(screener, first, "refer"), "genuine")
  }
}
