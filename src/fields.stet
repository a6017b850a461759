// The kinds of value that several routes take.
import error
import server/owned

// A thousand tonnes, which is far more than any chiller or tank holds.
const max_grams = 1_000_000_000

pub type Grams = Int where 0 <= it <= max_grams
pub type PositiveGrams = Int where 1 <= it <= max_grams

pub type Name = Text
  where 1 <= it.char_count() <= 200 and not it.is_blank() and it == it.trim(),
    "must be 1 to 200 characters, with no space at either end"

pub type Note = Text where not it.is_blank(), "can't be blank"

// Reads a list's `after` and `limit` from the query string.
pub type Paging = owned.Wanted<100>

// Many clients keep only milliseconds, so the times that order entries are kept no more finely.
pub fn now() -> Moment { Clock.now().round_down(1ms) }

// The time of something that has already happened, which is now unless the caller says otherwise.
pub fn past_or_now(field: Str, given: Moment?) -> Moment {
  at = given else return now()
  possible: Moment? = if Moment.epoch() <= at <= Clock.now() { at.round_down(1ms) } else { none }
  error.check_field(field, possible, "can't be in the future, or before 1970")
}
