// Runs the built server at its largest sizes, on real sockets and files, and prints the times.
// It starts in an empty folder. The steps share one server, so that each meets all the data that
// the earlier ones left, and `main` says where their order matters.
import exec
import json { Json }
import random
import tasks
import web
import ./client {
  Listing, Passage, appeal, character, decide, put, restrict, reword, submit, uphold, withdraw,
}

const term_count = 10_000
const rejection_count = 1_000

data People { admin: web.Client, authenticator: web.Client, ann: web.Client }

fn main() {
  server = client.start()
  admin = client.log_in_as_admin()
  ann = client.join("ann")
  authenticator = client.appoint(admin, "abe", "authenticator")
  people = People { admin, authenticator, ann }

  // This comes before the terms, which would make its listings slow to submit.
  suggest_from_the_most_sentences(people)

  add_the_most_terms(people.admin)
  rejected = reject_many(people)
  screen_usual_and_longest(people.ann)

  // These use the same words, which are held for キロ. The second leaves a rejection and exceptions
  // for those words, so it has to come after the first.
  review_the_largest(people)
  overturn_a_copy_of_the_largest(people)

  // The last rejection has to outlast its listing, two refreshes and a crash.
  last = rejected[rejected.size - 1]
  withdraw(people.ann, last.listing)
  save_the_most_stock_phrases(people, rejected[0])
  save_the_largest_tables(people.admin)
  _ = exec.stop(server, :kill, 0s)
  restart_and_recognize(people.ann, last)
}

data Suggestion is Json { text: Text, sellers: Int }
data Suggestions is Json { items: List<Suggestion> }

fn suggest_from_the_most_sentences(people: People) {
  sellers = [copy people.ann, copy people.admin, copy people.authenticator]
  _ = tasks.map_index(2_000, max_tasks: 16, number => {
    submit(sellers[number % 3], "本", short_sentences(number))
  })

  timed("suggesting stock phrases from the most sentences", () => {
    items = people.admin.get_json<Suggestions>("/stock-phrases/suggestions").items
    if items.size != 50 or items[49] != Suggestion { text: "\u{8000}\u{8031}", sellers: 3 } {
      panic("the suggestions are wrong")
    }
  })
}

// The most sentences that can all be different. Three listings in a row have the same ones.
fn short_sentences(number: Int) -> Text {
  first = character(0x8000 + number / 3)
  List.filled_by(1_666, at => "{first}{character(0x8000 + at)}。").join("")
}

// キロ is the oldest, so its flag comes first. It's found in each ㌕.
fn add_the_most_terms(admin: web.Client) {
  restrict(admin, "キロ")
  timed("adding the most terms", () => {
    _ = tasks.map_index(term_count - 1, max_tasks: 16, number => {
      restrict(admin, made_up_text(number, 8))
    })
  })
}

data Rejected { listing: Listing, description: Text }

fn reject_many(people: People) -> List<Rejected> {
  timed("submitting and rejecting listings", () => {
    tasks.map_index(rejection_count, max_tasks: 16, number => {
      description = made_up_text(term_count + number, 300)
      listing = decide(people.admin, submit(people.ann, "キロ", description), "reject")
      Rejected { listing, description }
    })
  })
}

fn screen_usual_and_longest(ann: web.Client) {
  timed("screening a usual listing", () => {
    if submit(ann, "本", made_up_text(1 << 40, 300)).status != "published" { panic("it's held") }
  })

  timed("screening the longest listing", () => {
    _ = submit(ann, made_up_text(1 << 41, 200), made_up_text(1 << 42, 5_000))
  })
}

// ㌕ is six letters, so these words have the most letters and the most passages.
const largest_title: Text = "㌕".repeat(200)
const largest_description: Text = "㌕".repeat(5_000)

fn submit_largest(seller: web.Client) -> Listing {
  submit(seller, largest_title, largest_description)
}

fn review_the_largest(people: People) {
  People { admin, authenticator, ann } = people
  timed("screening the listing with the most letters and passages", () => {
    passages = submit_largest(ann).flags[0].passages
    last = Passage { start: 4_999, end: 5_000, text: "㌕" }
    if passages.size != 5_200 or passages[5_199] != last { panic("the passages are wrong") }
  })

  passed = decide(admin, submit_largest(ann), "pass")
  timed("saving that listing unchanged once it's published", () => {
    reword(ann, passed, largest_title, largest_description)
    if ann.get_json<Listing>("/listings/{passed.id}") != passed { panic("it has changed") }
  })

  timed("referring it, and finding it genuine", () => {
    found = decide(authenticator, decide(admin, passed, "refer"), "genuine")
    if found.status != "held" or found.flags != passed.flags { panic("the finding is wrong") }
  })
}

fn overturn_a_copy_of_the_largest(people: People) {
  People { admin, ann, .. } = people
  original = decide(admin, submit_largest(ann), "reject")
  timed("withdrawing such a listing once it's rejected", () => withdraw(ann, original))

  copied = decide(admin, submit_largest(ann), "reject")
  timed("excusing a rejected copy's term and its resemblance, and overturning that", () => {
    one_left = uphold(admin, appeal(ann, copied, none))
    if one_left.flags.map(flag => flag.kind) != ["resemblance"] { panic("the flags are wrong") }
    none_left = uphold(admin, appeal(ann, one_left, none), overturn: true)
    if none_left.status != "published" { panic("it isn't published") }
  })
}

data StockList is Json { phrases: List<Text> }

// Then pads a rejected description with those phrases. The list stays in force.
fn save_the_most_stock_phrases(people: People, rejected: Rejected) {
  People { admin, ann, .. } = people
  timed("saving the list of stock phrases with the most bytes", () => {
    escaped = json.quote("P").replace("P", `\ud842\udfb7`.repeat(200))
    body = `{"phrases":[L]}`.replace("L", List.filled(1_000, escaped).join(","))
    put(admin, "/stock-phrases", body)
  })

  // The first 200 all overlap in a run of ㌕. The others share no beginning.
  phrases = List.filled_by(1_000, at => {
    if at < 200 { "㌕".repeat(at + 1) } else { "{character(0x8000 + at)}{"㌕".repeat(199)}" }
  })

  timed("saving a list with almost the most letters", () => {
    put(admin, "/stock-phrases", json.encode(StockList { phrases }))
  })

  timed("catching up, and screening a listing that's full of its phrases", () => {
    padded = "㌕".repeat(4_700) + rejected.description
    flags = submit(patient(ann, "padded"), largest_title, padded).flags
    if flags[0].kind != "prohibited" or flags[flags.size - 1].passages[0].start != 4_700 {
      panic("the flags are wrong")
    }
  })
}

fn save_the_largest_tables(admin: web.Client) {
  for number in 1..=3 { _ = put_table(admin, number, 10_000) }
  _ = put_table(admin, 4, 3_000)

  // This changes every term and fingerprint, and normalizes the stock phrases again.
  timed("saving the largest table, with almost the most entries in all", () => {
    if put_table(admin, 0, 10_000) != some(204) { panic("the table was refused") }
  })

  if put_table(admin, 4, 10_000) != some(409) { panic("there's no limit on entries") }
}

data Table is Json { replace: Map<Text, Text> }

// Table 0 replaces the kanji that listings use, and the others replace rare ones.
fn put_table(admin: web.Client, number: Int, size: Int) -> Int? {
  first = if number == 0 { 0x4e00 } else { 0x20000 + number * 10_000 }
  var largest = Table { replace: Map() }
  for offset in 0..size {
    largest.replace["{character(first + offset)}"] = "{character(0x20000 + offset)}"
  }

  request = web.Request { method: "PUT", body: :json(json.encode(largest)) }
  admin.send("/tables/{number}", request).status().map(status => Int(status))
}

fn restart_and_recognize(ann: web.Client, rejected: Rejected) {
  server = timed("restarting, and recognizing the last rejection", () => {
    restarted = client.start()
    again = submit(patient(ann, "again"), "本", rejected.description)
    if not again.flags.any(flag => flag.kind == "resemblance") { panic("the rejection is lost") }
    restarted
  })

  client.stop(server)
}

// Half katakana and half kanji, so that most terms' first letters turn up in a listing.
fn made_up_text(seed: Int, size: Int) -> Text {
  var rng = random.new(u64(seed)), text = ""
  for _ in 0..size {
    text.push_char(
      character(if rng.below(2) == 0 { 0x30a2 + rng.below(80) } else { 0x4e00 + rng.below(2_000) })
    )
  }

  text
}

// A client for one request, which waits for the rejections to catch up.
fn patient(caller: web.Client, key: Str) -> web.Client {
  web.Client {
    ..caller,
    headers: [("idempotency-key", key)],
    retry: web.Retry { max_attempts: 20 },
  }
}

fn timed<T: Owned, E>(what: Literal, step: fn() -> T fails E) -> T fails E {
  began = Clock.monotonic()
  outcome = step()
  Console.print("{what}: {Clock.monotonic() - began}")
  outcome
}
