// A listing, and how it moves through review.
import error
import json { Json }
import sha256 { Sha256 }
import ./flags { Digest, Flag, Reason }
import ./roles { Duty }

pub type Title = Text where 1 <= it.char_count() <= 200
pub type Description = Text where it.char_count() <= 5_000
pub type Phrase = Text where 1 <= it.char_count() <= 200
pub type Note = Text where it.char_count() <= 2_000

pub data Wording { title: Title, description: Description = "" }

// The title is hashed first, so that it can't run into the description. Digests are stored, so this
// mustn't change.
pub fn Wording.digest(self) -> Digest {
  var hash = Sha256()
  hash.add(sha256.sha256(@title))
  hash.digest_with(@description)
}

// A seller can't edit a listing to escape a rejection, or edit or withdraw it to escape an
// authenticator.
pub table Status   | is_editable: Bool | is_withdrawable: Bool {
  published        | true              | true
  held             | true              | true
  needs_correction | true              | true
  referred         | false             | false
  rejected         | false             | true
  counterfeit      | false             | true
}

pub Status is Json

pub table Verdict    | duty: Duty {
  pass               | :screen
  request_correction | :screen
  refer              | :screen
  reject             | :screen
  genuine            | :authenticate
  counterfeit        | :authenticate
}

pub Verdict is Json

pub data Decision { verdict: Verdict, note: Note, staff: Text, at: Moment }

// With no phrase, the seller asks to have the flag excused for the listing's exact wording.
pub data Appeal { reason: Reason, phrase: Phrase?, statement: Note, at: Moment }

pub type Outcome = upheld | denied
pub Outcome is Json

// `overturn` is the screener's word that the listing's rejection, if it has one, was wrong too.
pub data Ruling { outcome: Outcome, note: Note, staff: Text, at: Moment, overturn: Bool = false }

pub data Listing {
  wording: Wording,
  submitted_at: Moment,
  status: Status,
  flags: List<Flag>,  // the result of the latest screening
  version: Int = 1,   // goes up with every change
  decisions: List<Decision> = [],
  open_appeal: Appeal? = none,
  closed_appeals: List<(Appeal, Ruling)> = [],
}

pub fn Listing.new(take wording: Wording, take flags: List<Flag>, now: Moment) -> Listing {
  claim result.status == if flags.is_empty() { :published } else { :held }

  Listing { wording, submitted_at: now, status: first_status(flags), flags }
}

fn first_status(flags: [Flag]) -> Status {
  if flags.is_empty() { :published } else { :held }
}

fn Listing.check_editable(self) {
  if not @status.is_editable { fail wrong_status(@status) }
}

pub fn Listing.check_withdrawable(self) {
  if not @status.is_withdrawable { fail wrong_status(@status) }
}

fn wrong_status(status: Status) -> error.Error {
  error.conflict("the listing is {status}", code: "wrong_status")
}

// New words start afresh, and get nothing from a pass that the old ones had. An open appeal was
// about the old ones too.
pub fn Listing.reword(edit self, take wording: Wording, take flags: List<Flag>) {
  claim fails == not (old @status).is_editable
  claim if succeeds {
    @version > old @version and (@status is :published) == flags.is_empty()
  }

  @check_editable()
  @wording = wording
  @status = first_status(flags)
  @flags = flags
  @open_appeal = none
  @version += 1
}

// Whoever acts on a listing says which version they read, so that nobody passes unseen words.
pub fn Listing.check_version(self, seen: Int) {
  claim fails == (seen != @version)

  if seen != @version {
    fail error.conflict("the listing has changed since you read it", code: "stale_version")
  }
}

// Returns none if that verdict can't be given now. An authenticator only vouches for the brand, so
// a genuine item with any other flag goes back to the screeners.
table status_after(status: Status, verdict: Verdict, has_only_brands: Bool) -> Status? {
  :held or :needs_correction | :pass               | _     => :published
  :held                      | :request_correction | _     => :needs_correction
  :held or :needs_correction | :refer              | _     => :referred
  :held or :needs_correction | :reject             | _     => :rejected
  :published                 | :refer              | _     => :referred
  :published                 | :reject             | _     => :rejected
  :referred                  | :genuine            | true  => :published
  :referred                  | :genuine            | false => :held
  :referred                  | :counterfeit        | _     => :counterfeit
  _                          | _                   | _     => none
}

pub fn Listing.decide(edit self, take decision: Decision) {
  claim if fails { self == old self }
  claim if succeeds { @version > old @version and @wording == old @wording }
  claim if succeeds and old @status == :referred { decision.verdict.duty is :authenticate }
  claim if succeeds and @status is :published {
    decision.verdict is :pass
      or (decision.verdict is :genuine and @flags.all(flag => flag.is_brand()))
  }

  // Whatever is on sale, or that its seller could still put on sale, can be stopped.
  claim if (old @status).is_editable and decision.verdict is :refer | :reject {
    succeeds and @status is :referred | :rejected
  }

  @status = status_after(@status, decision.verdict, @flags.all(flag => flag.is_brand()))
    else fail wrong_status(@status)

  @decisions.push(decision)
  @version += 1
}

// A finding of genuine goes by a fresh screening, since the rulebook may have changed during the
// referral.
pub fn Listing.find_genuine(edit self, take decision: Decision, take flags: List<Flag>) {
  require decision.verdict is :genuine

  @flags = flags
  @decide(decision)
}

pub fn Listing.appeal(edit self, take appeal: Appeal) {
  if @open_appeal is not none {
    fail error.conflict("the listing already has an open appeal", code: "already_appealed")
  }

  @open_appeal = appeal
  @version += 1
}

// Returns the appeal that was ruled on. None is upheld during a referral, since its exception would
// let a copy past the authenticator.
pub fn Listing.close_appeal(edit self, take ruling: Ruling) -> Appeal {
  closed =
    copy @open_appeal else fail error.conflict("the listing has no open appeal", code: "no_appeal")

  if ruling.outcome is :upheld and @status is :referred { fail wrong_status(@status) }
  @open_appeal = none
  @closed_appeals.push((closed, ruling))
  @version += 1
  closed
}

// Takes the flags that are left after a successful appeal. If there are none, the listing is
// published. But a rejection may have been for something that was never flagged, so it takes
// `overturn` too, and an authenticator still has the last word on a brand.
pub fn Listing.rescreen(edit self, take flags: List<Flag>, overturn: Bool) {
  claim if not flags.is_empty() { @status == old @status }
  claim if (old @status) is :referred | :counterfeit { @status is :referred | :counterfeit }
  claim if (old @status) is :rejected {
    @status == if overturn and flags.is_empty() { :published } else { :rejected }
  }

  if flags.is_empty() {
    @status = match @status {
      :published | :held | :needs_correction => :published
      :rejected => if overturn { :published } else { :rejected }
      :referred | :counterfeit => :referred
    }
  }

  @flags = flags
}
