// Listings and exceptions as clients see them.
part views_claims

import format { Flat }
import json { Json }
import server/private_rows { Private }
import server/store
import ./access { Audience, Viewer }
import ./exceptions { Exception }
import ./flags { Flag, Likeness, Reason }
import ./listing { Appeal, Decision, Listing, Outcome, Ruling, Status, Verdict }
import ./pages { Page, Wanted }
import ./spelling { Span, text_of }
import ./terms { TermKind }

pub data Summary is Json { id: Text, title: Text, status: Status, submitted_at: Moment }

fn summary(id: Str, shown: Listing) -> Summary {
  Summary { id, title: shown.wording.title, status: shown.status, submitted_at: shown.submitted_at }
}

// One page of the listings in `rows`, without those that the viewer may not see.
pub fn summaries<Order: store.Order<Text, Private<Listing>, store.InMemory>>(
  viewer: Viewer,
  take rows: store.Iter<Text, Private<Listing>, store.InMemory, Order>,
  wanted: Wanted,
) -> Page<Summary> {
  require not rows.has_started

  Page(rows.page(wanted.from, wanted.limit, (id, stored) => {
    summary(id, try access.read_listing(viewer, stored))
  }))
}

// Other modules can't build or edit one, so a route can only send what `view` made.
pub type ListingView {
  pub readonly id: Text,
  pub readonly title: Text,
  pub readonly description: Text,
  pub readonly status: Status,
  pub readonly submitted_at: Moment,
  pub readonly version: Int,
  pub readonly flags: List<FlagView>,
  pub readonly decisions: List<DecisionView>,
  pub readonly open_appeal: AppealView?,
  pub readonly closed_appeals: List<ClosedAppealView>,
}

pub ListingView is Json

pub data DecisionView { verdict: Verdict, note: Text, at: Moment, staff: Text? }

pub type ReasonKind = prohibited | brand | resemblance

// The rejected listing may be another seller's, so only staff are told which it is and how close.
pub data ReasonView {
  kind: ReasonKind,
  term: Text? = none,
  rejected_listing: Text? = none,
  percent: Int? = none,
}

pub data FlagView { reason: Flat<ReasonView>, passages: List<Passage> }
pub data AppealView { reason: Flat<ReasonView>, phrase: Text?, statement: Text, at: Moment }

pub data ClosedAppealView { appeal: Flat<AppealView>, ruling: RulingView }
pub data RulingView { outcome: Outcome, note: Text, at: Moment, staff: Text? }

pub type Field = title | description

// `start` and `end` count Unicode code points, and `text` is what's between them.
pub data Passage { field: Field, start: Int, end: Int, text: Text }

pub fn view(viewer: Viewer, id: Str, seller: Str, shown: Listing) -> ListingView {
  claim result.title == shown.wording.title and result.description == shown.wording.description
  claim result.status == shown.status and result.version == shown.version
  claim result.flags.size == shown.flags.size
  claim every at, flag in shown.flags {
    shows_flag(
      result.flags[at],
      flag,
      shown.wording.title.char_list(),
      shown.wording.description.char_list(),
    )
  }

  audience = viewer.audience_for(seller)
  title = shown.wording.title.char_list()
  description = shown.wording.description.char_list()
  ListingView {
    id,
    title: shown.wording.title,
    description: shown.wording.description,
    status: shown.status,
    submitted_at: shown.submitted_at,
    version: shown.version,
    flags: shown.flags.map(flag => flag_view(audience, flag, title, description)),
    decisions: shown.decisions.map(decision => decision_view(audience, decision)),
    open_appeal: shown.open_appeal.map(appeal => appeal_view(audience, appeal)),
    closed_appeals: shown.closed_appeals.map(((appeal, ruling)) => ClosedAppealView {
      appeal: Flat(appeal_view(audience, appeal)),
      ruling: ruling_view(audience, ruling),
    }),
  }
}

fn staff_view(audience: Audience, staff: Str) -> Text? {
  if audience is :reviewer { staff } else { none }
}

fn decision_view(audience: Audience, decision: Decision) -> DecisionView {
  Decision { verdict, note, staff, at } = decision
  DecisionView { verdict, note, at, staff: staff_view(audience, staff) }
}

fn ruling_view(audience: Audience, ruling: Ruling) -> RulingView {
  Ruling { outcome, note, staff, at, overturn: _ } = ruling
  RulingView { outcome, note, at, staff: staff_view(audience, staff) }
}

fn flag_view(audience: Audience, flag: Flag, title: [Char], description: [Char]) -> FlagView {
  claim shows_flag(result, flag, title, description)
  claim result.reason == reason_view(audience, flag.reason)

  passages = flag.in_title.map(span => passage(:title, title, span))
    + flag.in_description.map(span => passage(:description, description, span))
  FlagView { reason: reason_view(audience, flag.reason), passages }
}

fn appeal_view(audience: Audience, appeal: Appeal) -> AppealView {
  Appeal { reason, phrase, statement, at } = appeal
  AppealView { reason: reason_view(audience, reason), phrase, statement, at }
}

fn reason_view(audience: Audience, reason: Reason) -> Flat<ReasonView> {
  shown = match reason {
    :term(found) => ReasonView { kind: reason_kind(found.kind), term: found.text }
    :resemblance(Likeness { listing, percent, digest: _ }) if audience is :reviewer => {
      ReasonView { kind: :resemblance, rejected_listing: listing, percent }
    }
    :resemblance(_) => ReasonView { kind: :resemblance }
  }

  Flat(shown)
}

table reason_kind(kind: TermKind) -> ReasonKind {
  :prohibited => :prohibited
  :brand      => :brand
}

fn passage(field: Field, typed: [Char], span: Span) -> Passage {
  claim quotes(result, field, typed, span)

  Passage { field, start: span.start, end: span.end, text: text_of(typed[span.start..span.end]) }
}

// It has either a `phrase`, or a `title` and a `description`.
pub data ExceptionView is Json {
  id: Text,
  reason: Flat<ReasonView>,
  phrase: Text? = none,
  title: Text? = none,
  description: Text? = none,
  listing: Text,
  staff: Text?,
  at: Moment,
}

pub fn exception_view(audience: Audience, id: Str, exception: Exception) -> ExceptionView {
  Exception { reason, scope, listing, staff, at, .. } = exception
  common = ExceptionView {
    id,
    reason: reason_view(audience, reason),
    listing,
    staff: staff_view(audience, staff),
    at,
  }

  match scope {
    :phrase(phrase) => ExceptionView { ..common, phrase }
    :wording(words) => ExceptionView {
      ..common,
      title: words.title,
      description: words.description,
    }
  }
}
