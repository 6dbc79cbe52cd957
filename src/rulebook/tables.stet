// The spelling tables, and the normalizer that they're merged into.
part of rulebook

const max_tables = 50
const max_entries = 50_000  // in all tables together, so that one change has time to merge them

pub fn Rulebook.normalizer(self) -> Frozen<Normalizer> {
  @merged.get(only) else panic("main calls start_with before it serves")
}

// Does nothing unless the store is new, so a starting table that staff removed stays removed.
pub fn Rulebook.start_with(edit self, starting: [(Text, SpellingTable)], now: Moment) {
  claim if succeeds and (old self).is_consistent() { @is_consistent() }

  if @merged.has(only) { return }
  for (name, spelling_table) in starting { @spelling_tables.put(name, spelling_table) }
  @merge_tables(now)
}

pub fn Rulebook.put_table(edit self, name: Str, take spelling_table: SpellingTable, now: Moment) {
  @spelling_tables.put(name, spelling_table)
  if @spelling_tables.size() > max_tables { fail error.conflict(code: "too_many_tables") }
  @merge_tables(now)
}

pub fn Rulebook.remove_table(edit self, name: Str, now: Moment) {
  if not @spelling_tables.has(name) { fail error.not_found() }
  @spelling_tables.remove(name)
  @merge_tables(now)
}

fn Rulebook.merge_tables(edit self, now: Moment) {
  claim if succeeds { @is_consistent() }

  normalizer = merge_all(@spelling_tables)
  stored = @terms.all().to_list()
  for done, (id, term) in stored {
    invariant every key: Text {
      letters_follow(normalizer, @terms.row(key))
        or any at in done..stored.size { stored[at].0 == key }
    }

    letters = Word.of(normalizer.letters_of(term.text))
      else fail error.conflict("a restricted term would have no letters left", code: "erases_term")

    if letters != term.letters { @terms.put(id, Term { ..term, letters }) }
  }

  if @stock_phrases.get(only) is some(listed) {
    @stock_phrases.put(only, Frozen.of(Stock(normalizer, listed.phrases)))
  }

  @merged.put(only, Frozen.of(normalizer))
  @refresh_after(none, now)
}

fn merge_all(spelling_tables: store.Table<Text, SpellingTable>) -> Normalizer {
  all_tables = spelling_tables.all().values()
  if all_tables.sum(spelling_table => spelling_table.replace.size) > max_entries {
    fail error.conflict(code: "too_many_entries")
  }

  tables.merge(all_tables) catch bad {
    refusal = error.conflict("{bad.fault.reason}", code: "{bad.fault}")
    fail error.with_field(refusal, "replace.{bad.character}")
  }
}
