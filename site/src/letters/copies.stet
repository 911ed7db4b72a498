// A letter that was restored beside another is a copy of it, and the two count as one.
//
// A copy's id is its original's with plus signs after it, more of them for each later copy.
import ./letter { Letter }

pub const note = "(from a backup)"
const plus = ascii_set("+")

// The title, less the note that a letter gets when it's restored beside another.
pub fn given_title(letter: Letter) -> Text { letter.name().replace(" {note}", "") }

// Typing the note in a title doesn't make a copy of a letter that was never restored.
pub fn is_copy(letter: Letter) -> Bool { letter.id.ends_with("+") and letter.title.contains(note) }

// The id of the letter that this one is, or is a copy of. That letter may have been deleted.
pub fn original_id(letter: Letter, collection: [Letter]) -> Text {
  claim letter.id.starts_with(result)
  claim if not is_copy(letter) { result == letter.id }
  decreases letter.id.size

  if not is_copy(letter) { return letter.id }
  id = if letter.copy_of is some(noted) and could_be_copy_of(letter, noted) {
    noted
  } else {
    likely_original_id(letter, collection)
  }

  // A letter that becomes a copy again takes its own copies with it.
  original = collection.first_where(it => it.id == id) else return id
  original_id(original, collection)
}

fn could_be_copy_of(letter: Letter, id: Str) -> Bool {
  id.size < letter.id.size and letter.id.starts_with(id)
}

// An older page didn't save `copy_of`, and "a++" may be a copy of "a" or of a retitled "a+".
fn likely_original_id(letter: Letter, collection: [Letter]) -> Text {
  require is_copy(letter)
  claim could_be_copy_of(letter, result)

  first_id = letter.id.trim_end_chars(plus)
  namesake = collection.first_where(it => {
    could_be_copy_of(letter, it.id)
      and it.id.size >= first_id.size
      and not is_copy(it)
      and given_title(it) == given_title(letter)
  })

  namesake?.id else first_id
}

// Whether a letter is evidence for the writer's other letters.
pub fn counts(letter: Letter, collection: [Letter]) -> Bool {
  // The original counts. If that's been deleted, the earliest copy does.
  claim result
    == not (is_copy(letter) and any other in collection {
      original_id(other, collection) == original_id(letter, collection)
        and (not is_copy(other) or other.id < letter.id)
    })

  if not is_copy(letter) { return true }
  original = original_id(letter, collection)

  // Most letters can be passed over by their ids, which is far quicker than tracing each.
  not collection.any(other => {
    other.id.starts_with(original)
      and original_id(other, collection) == original
      and (not is_copy(other) or other.id < letter.id)
  })
}
