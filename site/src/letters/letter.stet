// One letter in the collection.
import json { Json }
import unicode
import ../text/notation
import ./copies { counts, original_id }

// `text` is the transcription as it was typed. `started` only puts a writer's letters in order.
// `copy_of` is the id of the original, for a letter that was restored beside another.
pub data Letter {
  key id: Text,
  writer: Text = "",
  title: Text = "",
  text: Text = "",
  started: Int = 0,
  copy_of: Text? = none,
}

pub Letter is Json {
  is_saved = true
  version = 3
  fn upgrade(take old: LetterV2) -> Letter {
    Letter {
      id: old.id,
      writer: old.writer,
      title: old.title,
      text: notation.with_aside_signs_escaped(old.text),
      started: old.started,
      copy_of: old.copy_of,
    }
  }
}

// A letter as it was saved before # and | were signs of the notation.
data LetterV2 {
  key id: Text,
  writer: Text = "",
  title: Text = "",
  text: Text = "",
  started: Int = 0,
  copy_of: Text? = none,
}

pub LetterV2 is Json {
  version = 2
  fn upgrade(take old: LetterV1) -> LetterV2 {
    LetterV2 {
      id: old.id,
      writer: old.writer,
      title: old.title,
      text: notation.with_seen_signs_escaped(old.text),
      started: old.started,
    }
  }
}

// And before ⟪ and ⟫ were.
data LetterV1 {
  key id: Text,
  writer: Text = "",
  title: Text = "",
  text: Text = "",
  started: Int = 0,
}

pub LetterV1 is Json

pub fn Letter.name(self) -> Text {
  if @title.is_blank() { "Untitled letter" } else { unicode.trim(@title) }
}

// Names that differ only in case or spacing have the same key. It's empty if no writer is named.
pub fn Letter.writer_key(self) -> Text {
  unicode.name_key(unicode.words(@writer).map(word => Text(word)).join(" "))
}

// Two letters with no writer's name may well be by different people.
pub fn other_letters_by_writer(letter: Letter, collection: [Letter]) -> List<Letter> {
  claim every other in result {
    other.id != letter.id and other.writer_key() == letter.writer_key()
  }

  // A letter and its copies are no evidence for one another.
  claim every other in result {
    original_id(other, collection) != original_id(letter, collection)
  }

  // No letter is counted twice, as itself and a copy or as two copies.
  claim every one in result {
    every other in result {
      one.id == other.id or original_id(one, collection) != original_id(other, collection)
    }
  }

  claim every other in result { collection.has(other) and counts(other, collection) }
  claim if letter.writer_key().is_empty() { result.is_empty() }
  claim every other in collection {
    result.has(other)
      or other.id == letter.id
      or original_id(other, collection) == original_id(letter, collection)
      or not counts(other, collection)
      or other.writer_key() != letter.writer_key()
      or letter.writer_key().is_empty()
  }

  writer = letter.writer_key()
  if writer.is_empty() { return [] }
  original = original_id(letter, collection)
  collection.filter(other => {
    other.id != letter.id
      and other.writer_key() == writer
      and original_id(other, collection) != original
      and counts(other, collection)
  })
}

// One writer's letters, under the name that's on the first of them.
pub data Bundle { writer_key: Text, writer: Text, letters: List<Letter> }

// In alphabetical order, with any letters that name no writer last.
pub fn bundles(collection: [Letter]) -> List<Bundle> {
  collection
    .group_by(letter => letter.writer_key())
    .map((key, letters) => Bundle {
      writer_key: key,
      writer: unicode.trim(letters[0].writer),
      letters,
    })
    .sorted_by(bundle => (bundle.writer_key.is_empty(), bundle.writer_key[..]))
}
