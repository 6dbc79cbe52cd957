// The stored tables that listings are screened against. Only this module can edit them, so what's
// derived from the spelling tables can't be left out of date.
import error
import server/store
import ./spelling { Normalizer }
import ./tables { SpellingTable }

const max_tables = 50

// The key of a table that has a single row.
const only = 0

pub type Rulebook {
  pub readonly spelling_tables: store.Table<Text, SpellingTable> = store.Table(),
  merged: store.Table<Int, Frozen<Normalizer>> = store.Table(),
}

pub Rulebook is store.Tables

pub fn Rulebook.new() -> Rulebook { Rulebook {} }

// Does nothing unless the store is new, so a starting table that staff removed stays removed.
pub fn Rulebook.start_with(edit self, starting: [(Text, SpellingTable)]) {
  if @merged.has(only) { return }
  for (name, spelling_table) in starting { @spelling_tables.put(name, spelling_table) }
  @merge_tables()
}

pub fn Rulebook.normalizer(self) -> Frozen<Normalizer> {
  @merged.get(only) else panic("main calls start_with before it serves")
}

pub fn Rulebook.put_table(edit self, name: Str, take spelling_table: SpellingTable) {
  @spelling_tables.put(name, spelling_table)
  if @spelling_tables.size() > max_tables { fail error.conflict(code: "too_many_tables") }
  @merge_tables()
}

pub fn Rulebook.remove_table(edit self, name: Str) {
  if not @spelling_tables.has(name) { fail error.not_found() }
  @spelling_tables.remove(name)
  @merge_tables()
}

fn Rulebook.merge_tables(edit self) {
  normalizer = tables.merge(@spelling_tables.all().values()) catch bad {
    refusal = error.conflict("{bad.fault.reason}", code: "{bad.fault}")
    fail error.with_field(refusal, "replace.{bad.character}")
  }

  @merged.put(only, Frozen.of(normalizer))
}
