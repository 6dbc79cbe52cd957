import tasks
import ./exceptions { Scope }
import ./flags { TermFound }
import ./screening

// Adds an exception without the tests that `grant` makes.
pub fn add_unchecked(edit book: Rulebook, exception: Exception) {
  book.exceptions.insert("{book.exceptions.size()}", exception)
}

fn exception_to(reason: Reason, scope: Scope) -> Exception {
  Exception { reason, scope, listing: "appealed", staff: "sato", at: Moment.epoch() }
}

test "a flag from before digests wins an exception until its rejection is made again" {
  (shirt, is_made_again) = (Wording { title: "タバコ柄のシャツ" }, each(false, true))
  var book = Rulebook.new()
  book.start_with([], Moment.epoch())
  book.rejections.put("old", Frozen.of(Rejection { wording: shirt, fingerprint: [] }))
  book.put_stock_phrases(["送料込み"], Moment.epoch())
  book.add_rejection("old", shirt)  // as when its own appeal is denied
  if is_made_again {
    book.lift_rejection("old")
    book.add_rejection("old", Wording { title: "偽造免許証" })
  }

  reason = Reason.resemblance(Likeness { listing: "old", percent: 76 })
  book.grant("new", exception_to(reason, :wording(Wording { title: "花柄のシャツ" })))
  expect book.exceptions.has("new") == not is_made_again
}

fn coach() -> Reason {
  :term(TermFound { id: "コーチ", text: "コーチ", kind: :prohibited })
}

fn kanji(number: Int) -> Char { Char.of(u32(0x4e00 + number)) else panic("a surrogate") }

fn long_listing() -> Wording {
  typed = "こちらは{"綿の青いシャツです。数回着ました。".repeat(300)}".char_list()
  Wording { title: "シャツ", description: spelling.text_of(typed[..5_000]) }
}

// A change gets about a second. In a test that's counted in steps, so it's the same on any machine.
test "a long listing is excused in one change's time, though its term has 12,000 exceptions" {
  var book = screening.book_with(["コーチ"])
  for number in 0..12_000 {
    add_unchecked(edit book, exception_to(coach(), :phrase("こちらの{kanji(number)}")))
  }

  expect screening.screen(book, long_listing()).map(flag => flag.reason) == [coach()]
  left = tasks.isolated(limits: tasks.Limits { cpu: :total(1s) }, () => {
    var amended = copy book
    amended.grant("new", exception_to(coach(), :wording(long_listing())))
    screening.screen(amended, long_listing())
  })

  expect left.is_empty()
}
