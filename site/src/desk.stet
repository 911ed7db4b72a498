// The open letter, as it's being worked on.
import ./collection
import ./notation

pub live text = collection.open?.text else ""
pub live glyphs = notation.parse(@text)

pub fn type(typed: Str) {
  id = copy (collection.open?.id else return)
  collection.set_text(id, typed)
}
