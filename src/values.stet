// Names and numbers. Each one's range is part of its type, so it's checked once, where it's read
// from a request or from the disk.

pub type Name = Text where is_name(it)

// A precinct's region, and its name there. Two regions may use the same name.
pub type Place = (Name, Name)

pub type Registered = Int where 0 <= it <= 100_000_000
pub type Rank = Int where 1 <= it <= 1_000  // 1 is the most trusted.

pub const max_candidates = 32

// This goes far past any registration, so that a count with extra digits is held and not refused.
pub type Votes = Int where 0 <= it <= 999_999_999_999

// All the ballots cast in a precinct. Feeds send 0 for "not known", so that isn't a figure.
pub type Cast = Votes where it > 0

// Each candidate's votes, in the order that the editors listed the candidates.
pub type Counts = List<Votes> where it.size <= max_candidates

fn is_name(text: Str) -> Bool {
  1 <= text.size <= 32 and text.bytes.all(c => c is 'a'..='z' | '0'..='9' | '-')
}

pub fn place_text(place: Place) -> Text { "{place.0}/{place.1}" }
