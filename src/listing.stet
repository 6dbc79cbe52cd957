// A listing, as its seller typed it.
import json { Json }

pub type Title = Text where 1 <= it.char_count() <= 200
pub type Description = Text where it.char_count() <= 5_000

pub data Wording is Json { title: Title, description: Description = "" }

pub data Listing { wording: Wording, submitted_at: Moment }
