// Listings as clients see them.
import json { Json }
import ./access { Viewer }
import ./flags { Flag, Likeness }
import ./listing { Decision, Listing, Status, Verdict }
import ./spelling { Span, text_of }
import ./terms { TermKind }

pub data Summary is Json { id: Text, title: Text, status: Status, submitted_at: Moment }

pub fn summary(id: Str, shown: Listing) -> Summary {
  Summary { id, title: shown.wording.title, status: shown.status, submitted_at: shown.submitted_at }
}

pub data ListingView is Json {
  id: Text,
  title: Text,
  description: Text,
  status: Status,
  submitted_at: Moment,
  version: Int,
  flags: List<FlagView>,
  decisions: List<DecisionView>,
}

pub data DecisionView { verdict: Verdict, note: Text, at: Moment, staff: Text? }

pub type FlagKind = prohibited | brand | resemblance

// The rejected listing may be another seller's, so only staff are told which it is and how close.
pub data FlagView {
  kind: FlagKind,
  term: Text? = none,
  rejected_listing: Text? = none,
  percent: Int? = none,
  passages: List<Passage>,
}

pub type Field = title | description

// `start` and `end` count Unicode code points, and `text` is what's between them.
pub data Passage { field: Field, start: Int, end: Int, text: Text }

pub fn view(viewer: Viewer, id: Str, shown: Listing) -> ListingView {
  title = shown.wording.title.char_list()
  description = shown.wording.description.char_list()
  ListingView {
    id,
    title: shown.wording.title,
    description: shown.wording.description,
    status: shown.status,
    submitted_at: shown.submitted_at,
    version: shown.version,
    flags: shown.flags.map(flag => flag_view(viewer, flag, title, description)),
    decisions: shown.decisions.map(decision => decision_view(viewer, decision)),
  }
}

fn decision_view(viewer: Viewer, decision: Decision) -> DecisionView {
  Decision { verdict, note, staff, at } = decision
  DecisionView { verdict, note, at, staff: if viewer.is_staff() { staff } else { none } }
}

fn flag_view(viewer: Viewer, flag: Flag, title: [Char], description: [Char]) -> FlagView {
  passages = flag.in_title.map(span => passage(:title, title, span))
    + flag.in_description.map(span => passage(:description, description, span))
  match flag.reason {
    :term(found) => FlagView { kind: flag_kind(found.kind), term: found.text, passages }
    :resemblance(Likeness { listing, percent, .. }) if viewer.is_staff() => {
      FlagView { kind: :resemblance, rejected_listing: listing, percent, passages }
    }
    :resemblance(_) => FlagView { kind: :resemblance, passages }
  }
}

table flag_kind(kind: TermKind) -> FlagKind {
  :prohibited => :prohibited
  :brand      => :brand
}

fn passage(field: Field, typed: [Char], span: Span) -> Passage {
  Passage { field, start: span.start, end: span.end, text: text_of(typed[span.start..span.end]) }
}
