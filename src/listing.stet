// A listing, and how it moves through review.
import json { Json }
import ./flags { Flag }

pub type Title = Text where 1 <= it.char_count() <= 200
pub type Description = Text where it.char_count() <= 5_000

pub data Wording { title: Title, description: Description = "" }

pub type Status = published | held
pub Status is Json

// `flags` is the result of the latest screening.
pub data Listing { wording: Wording, submitted_at: Moment, status: Status, flags: List<Flag> }

pub fn Listing.new(take wording: Wording, take flags: List<Flag>, now: Moment) -> Listing {
  Listing { wording, submitted_at: now, status: first_status(flags), flags }
}

fn first_status(flags: [Flag]) -> Status {
  if flags.is_empty() { :published } else { :held }
}
