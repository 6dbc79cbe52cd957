// Why a listing is held, and which of its characters are to blame.
import ./spelling { Span }
import ./terms { TermKind }

// The term's text and kind are copied, so the flag still reads well if the term is removed.
pub data TermFound { id: Text, text: Text, kind: TermKind }

// Stands for one exact title and description, without taking their room.
pub type Digest = [u8; 32]

// `listing` is the id of the closest rejected listing. That may be cleared, edited and rejected
// again, so `digest` says which of its wordings this is about.
pub data Likeness { listing: Text, percent: Int, digest: Digest? = none }

// Every new one has a digest. The default is what those that were saved earlier are read as.
pub fn Likeness.predates_digests(self) -> Bool { @digest is none }

pub type Reason = term(TermFound) | resemblance(Likeness)

// The id of the term or the rejected listing.
pub fn Reason.subject(self) -> Str {
  match self {
    :term(found) => found.id
    :resemblance(likeness) => likeness.listing
  }
}

// The spans count the characters that the seller typed.
pub data Flag { reason: Reason, in_title: List<Span>, in_description: List<Span> }

pub fn Flag.is_brand(self) -> Bool { @reason is :term(found) and found.kind is :brand }
