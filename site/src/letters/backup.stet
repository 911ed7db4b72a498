// The whole collection as one file, to keep safe or to pass to another volunteer.
import json { Json }
import ./copies { given_title, note }
import ./letter { Letter }

data Backup { transcribed_letters: List<Letter> }
Backup is Json { is_saved = true }

pub fn encode(collection: [Letter]) -> Text {
  json.encode(Backup { transcribed_letters: collection.list() })
}

// The editor would silently drop a carriage return, and then disagree about where the caret is.
pub fn decode(file: Str) -> List<Letter>? {
  (try json.try_decode<Backup>(file)).transcribed_letters.map(it => {
    Letter { ..it, text: it.text.replace("\r\n", "\n").replace("\r", "\n") }
  })
}

// The letters to add, so that the collection has every letter in the backup. One that has been
// changed on either side is added beside the one that's here. So is one whose id belongs to a saved
// letter that's `unreadable`.
pub fn missing_from(
  collection: [Letter],
  backup: [Letter],
  unreadable: [Text] = [],
) -> List<Letter> {
  // Restoring never overwrites a letter, even one that it has just added.
  claim every added in result {
    not unreadable.has(added.id) and every kept in collection { added.id != kept.id }
  }

  claim every later in 0..result.size {
    every earlier in 0..later { result[earlier].id != result[later].id }
  }

  // Nothing that was typed for a letter is lost.
  claim every wanted in backup {
    any it in collection.list() + result {
      it.writer == wanted.writer
        and it.text == wanted.text
        and (given_title(it) == given_title(wanted) or it.title == "{wanted.name()} {note}")
    }
  }

  var added = List<Letter>()
  for wanted in backup {
    if collection.any(it => is_same_work(it, wanted)) or added.any(it => is_same_work(it, wanted)) {
      continue
    }

    taken = unreadable.list() + collection.map(it => it.id) + added.map(it => it.id)
    added.push(if taken.has(wanted.id) { as_copy(wanted, backup, taken) } else { wanted })
  }

  added
}

// Its id comes after that of any earlier copy, and isn't one that the backup still needs.
fn as_copy(wanted: Letter, backup: [Letter], taken: [Text]) -> Letter {
  ids = taken.list() + backup.map(it => it.id)
  var id = "{wanted.id}+"
  while ids.any(other => other.starts_with(id)) { id.add("+") }
  Letter {
    ..wanted,
    id,
    title: "{wanted.name()} {note}",
    copy_of: copies.original_id(wanted, backup),
  }
}

fn is_same_work(a: Letter, b: Letter) -> Bool {
  a.writer == b.writer and a.text == b.text and given_title(a) == given_title(b)
}

test "a backup reads back" (collection: List<Letter>) {
  if collection.any(it => it.text.has('\r')) { return }
  expect decode(encode(collection)) == collection
}

test "other files aren't taken for backups, and line ends are made plain" {
  expect decode(each("", "\{}", "[]", `{"letters":[]}`)) is none
  expect decode(`{"transcribed_letters":[{"id":"a","text":"x\r\ny\rz"}]}`)
    == [Letter { id: "a", text: "x\ny\nz" }]
}

test "⟪ and ⟫ are the writer's own in a backup from before they were signs, and only there" {
  expect decode(`{"transcribed_letters":[{"id":"a","text":"[m]⟪x⟫"}]}`)
    == [Letter { id: "a", text: `[m]\⟪x\⟫` }]
  letters = [Letter { id: "a", text: "[m]⟪x⟫" }]
  expect decode(encode(letters)) == letters
}

test "so are # and |, in a backup of either earlier version" {
  version = each("", `"stet_version":2,`)
  expect decode(`{"transcribed_letters":[{` + version + `"id":"a","text":"|b|\n#\nd\\|e"}]}`)
    == [Letter { id: "a", text: "\\|b\\|\n\\#\nd\\\\\\|e" }]
  letters = [Letter { id: "a", text: "|b|\n#\nd\\|e" }]
  expect decode(encode(letters)) == letters
}

test "a copy in a backup of the last version keeps its original, and what was seen" {
  file = `{"transcribed_letters":[{"stet_version":2,"id":"a+","text":"[m]⟪x⟫","copy_of":"a"}]}`
  expect decode(file) == [Letter { id: "a+", text: "[m]⟪x⟫", copy_of: "a" }]
}

test "restoring twice adds nothing more, and no two letters share an id" (
  here: List<Letter>,
  backup: List<Letter>,
) {
  added = missing_from(here, backup)
  expect missing_from(here + added, backup) == []
  expect Set.of(added.map(it => it.id)).size == added.size
}

test "letters that go back and forth between two volunteers don't multiply" {
  title = each("To Tom", " To Tom ", "")
  hers = [Letter { id: "a", title, text: "home" }].list()
  var his = [Letter { id: "a", title, text: "house" }].list()
  his.extend(missing_from(his, hers))
  returned = missing_from(hers, his)
  expect his.size == 2 and returned.map(it => it.text) == ["house"]
  expect missing_from(his, hers + returned) == []
}

test "a title that was corrected in the backup is restored beside the old one" {
  here = Letter { id: "a", title: "1847", text: "Sir" }
  expect missing_from([here], [Letter { ..here, title: "1841" }])
    == [Letter { id: "a+", title: "1841 (from a backup)", text: "Sir", copy_of: "a" }]
}

test "a letter of its own in the backup isn't made a copy by one that's restored before it" {
  here = Letter { id: "a", title: "To Tom", text: "house" }
  own = Letter { id: "a+", title: "To Jane", text: "home", copy_of: "a" }
  expect missing_from([here], [Letter { ..here, text: "horse" }, own]).map(it => it.title)
    == ["To Tom (from a backup)", "To Jane"]
}
