// Values that the tests of several modules share. helpers.tests has the steps for a whole server.
import ./exceptions { Exception, Scope }
import ./flags { Reason, TermFound }
import ./rulebook { Rulebook }
import ./spelling { Normalizer }
import ./starting_tables
import ./tables

// The starting tables, merged.
pub const standard: Normalizer = merged()

fn merged() -> Normalizer {
  tables.merge(starting_tables.all.map(((_, each)) => each)) catch _ { panic("a clash") }
}

// A rulebook with the starting tables and these terms. Each term's id is its text.
pub fn book_with(restricted: [Str]) -> Rulebook {
  var book = Rulebook.new()
  book.start_with(starting_tables.all, Moment.epoch())
  for text in restricted { _ = book.add_term(text, text, :prohibited) }
  book
}

// The reason that's given when one of those terms is found.
pub fn term(text: Str) -> Reason { :term(TermFound { id: text, text, kind: :prohibited }) }

pub fn exception_to(reason: Reason, scope: Scope) -> Exception {
  Exception { reason, scope, listing: "appealed", staff: "sato", at: Moment.epoch() }
}
