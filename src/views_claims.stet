// What a listing's view has to show, and what it has to hide from the listing's seller.
part of views

// Whether it names the flag's term, if any, and has a passage for each of its spans and no others.
spec fn shows_flag(sent: FlagView, flag: Flag, title: [Char], description: [Char]) -> Bool {
  Flag { reason, in_title, in_description } = flag
  names_reason = match reason {
    :term(found) => sent.reason.value.term == some(found.text)
    :resemblance(_) => sent.reason.value.kind is :resemblance
  }

  names_reason
    and sent.passages.size == in_title.size + in_description.size
    and every at, span in in_title { quotes(sent.passages[at], :title, title, span) }
    and every at, span in in_description {
      quotes(sent.passages[in_title.size + at], :description, description, span)
    }
}

spec fn quotes(sent: Passage, field: Field, typed: [Char], span: Span) -> Bool {
  sent.field == field
    and (sent.start == span.start and sent.end == span.end)
    and span.start <= span.end <= typed.size
    and utf8_chars(sent.text) == typed[span.start..span.end].map(c => Int(u32(c)))
}

// Whatever their role, a seller's view of their own listing doesn't depend on which rejection it
// resembles, how closely, or who decided about it.
pub proof fn own_view_hides_the_review(viewer: Viewer, id: Str, one: Listing, other: Listing) {
  require differ_only_in_secrets(one, other)
  claim if view(viewer, id, viewer.id, one) returns first
      and view(viewer, id, viewer.id, other) returns second {
    first == second
  }

  if view(viewer, id, viewer.id, one) returns first
      and view(viewer, id, viewer.id, other) returns second {
    prove first.id == second.id and first.submitted_at == second.submitted_at
    prove every at in 0..first.closed_appeals.size {
      first.closed_appeals[at] == second.closed_appeals[at]
    }

    prove every at in 0..first.flags.size {
      first.flags[at].passages == second.flags[at].passages
    } by {
      (title, description) = (one.wording.title.char_list(), one.wording.description.char_list())
      passages_follow_from_spans(
        first.flags[at],
        second.flags[at],
        one.flags[at],
        title,
        description,
      )
    }
  }
}

proof fn passages_follow_from_spans(
  first: FlagView,
  second: FlagView,
  flag: Flag,
  title: [Char],
  description: [Char],
) {
  require shows_flag(first, flag, title, description), shows_flag(second, flag, title, description)
  claim first.passages == second.passages

  prove every at in 0..first.passages.size { first.passages[at] == second.passages[at] } by {
    utf8_back(first.passages[at].text, second.passages[at].text)
  }
}

spec fn differ_only_in_secrets(one: Listing, other: Listing) -> Bool {
  Listing {
    wording,
    submitted_at,
    status,
    flags: flagged,
    version,
    decisions,
    open_appeal,
    closed_appeals,
  } = one

  (wording, submitted_at, status, version)
      == (other.wording, other.submitted_at, other.status, other.version)
    and flagged.size == other.flags.size
    and every at, flag in flagged { blanked_flag(flag) == blanked_flag(other.flags[at]) }
    and decisions.size == other.decisions.size
    and every at, decision in decisions {
      decision == Decision { ..other.decisions[at], staff: decision.staff }
    }
    and open_appeal.map(appeal => blanked_appeal(appeal))
      == other.open_appeal.map(appeal => blanked_appeal(appeal))
    and closed_appeals.size == other.closed_appeals.size
    and every at, (appeal, ruling) in closed_appeals {
      blanked_appeal(appeal) == blanked_appeal(other.closed_appeals[at].0)
        and ruling == Ruling { ..other.closed_appeals[at].1, staff: ruling.staff }
    }
}

spec fn blanked_flag(flag: Flag) -> Flag { Flag { ..flag, reason: blanked(flag.reason) } }

spec fn blanked_appeal(appeal: Appeal) -> Appeal {
  Appeal { ..appeal, reason: blanked(appeal.reason) }
}

spec fn blanked(reason: Reason) -> Reason {
  if reason is :resemblance(_) {
    :resemblance(Likeness { listing: "", percent: 0 })
  } else {
    reason
  }
}
