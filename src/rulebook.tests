import sim
import tasks
import ./exceptions { Scope }
import ./fixtures { book_with, exception_to, term }
import ./screening

test "a flag from before digests wins an exception until its rejection is made again" {
  (shirt, is_made_again) = (Wording { title: "タバコ柄のシャツ" }, each(false, true))
  var book = Rulebook.new()
  book.start_with([], Moment.epoch())
  book.rejections.put("old", Frozen.of(Rejection { wording: shirt, fingerprint: [] }))
  book.put_stock_phrases(["送料込み"], Moment.epoch())
  book.add_rejection("old", shirt)  // as when its own appeal is denied
  if is_made_again {
    book.lift_rejection("old")
    book.add_rejection("old", Wording { title: "偽造免許証" })
  }

  reason = Reason.resemblance(Likeness { listing: "old", percent: 76 })
  book.grant("new", exception_to(reason, :wording(Wording { title: "花柄のシャツ" })))
  expect book.exceptions.has("new") == not is_made_again
}

fn kanji(number: Int) -> Char { Char.of(u32(0x4e00 + number)) else panic("a surrogate") }

fn long_listing() -> Wording {
  typed = "こちらは{"綿の青いシャツです。数回着ました。".repeat(300)}".char_list()
  Wording { title: "シャツ", description: spelling.text_of(typed[..5_000]) }
}

// A change gets about a second. In a test that's counted in steps, so it's the same on any machine.
test "a long listing is excused in one change's time, though its term has 12,000 exceptions" {
  var book = book_with(["コーチ"])
  for number in 0..12_000 {
    add_unchecked(edit book, exception_to(term("コーチ"), :phrase("こちらの{kanji(number)}")))
  }

  expect screening.screen(book, long_listing()).map(flag => flag.reason) == [term("コーチ")]
  left = tasks.isolated(limits: tasks.Limits { cpu: :total(1s) }, () => {
    var amended = copy book
    amended.grant("new", exception_to(term("コーチ"), :wording(long_listing())))
    screening.screen(amended, long_listing())
  })

  expect left.is_empty()
}

fn fits_in(limit: Duration, work: fn()) -> Bool {
  tasks.isolated(limits: tasks.Limits { cpu: :total(limit) }, work) catch tasks.StopReport(_) {
    return false
  }

  true
}

type Excused = term_by_phrase | term_by_wording | rejection_by_wording

fn excuse_for(excused: Excused, likeness: Reason, words: Str) -> Exception {
  whole = Scope.wording(Wording { title: "シャツ", description: words })
  match excused {
    :term_by_phrase => exception_to(term("コーチ"), :phrase(words))
    :term_by_wording => exception_to(term("コーチ"), whole)
    :rejection_by_wording => exception_to(likeness, whole)
  }
}

test "whatever is excused already, granting the longest exception costs about as much as screening" {
  sim.allow_panics(20)  // for each try that runs out of time
  (earlier, asked) = (each(Excused.all), each(Excused.all))
  words = "こちら" + "㌕".repeat(if asked is :term_by_phrase { 197 } else { 4_997 })
  appealed = Wording { title: "シャツ", description: words }
  var book = book_with(["コーチ"])
  book.add_rejection("rejected", appealed)
  likeness = screening.screen(book, appealed)[1].reason
  for number in 0..1_000 {
    add_unchecked(edit book, excuse_for(earlier, likeness, "こちらの{kanji(number)}"))
  }

  var to_screen = 1ms
  while not fits_in(to_screen, () => _ = screening.screen(book, appealed)) {
    to_screen = to_screen * 2
  }

  expect fits_in(to_screen * 2, () => {
    var amended = copy book
    amended.grant("new", excuse_for(asked, likeness, words))
    expect amended.exceptions.has("new")
  })
}
