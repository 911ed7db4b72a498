// The letters that this browser keeps, and which of them is open.
import json { Json }
import page
import storage
import ../letters/backup
import ../letters/copies
import ../letters/letter { Letter }
import ../letters/samples { samples }

data Bookmark { open_id: Text = "", has_had_samples: Bool = false }
Bookmark is Json

// Counts the times that another tab has changed the collection.
pub var outside_changes = 0

live saved = storage.records<Letter>("letters", on.outside_change: @outside_changes += 1)
live bookmark = storage.slot("bookmark", Bookmark {})

// Each tab has its own, so that two letters can be open side by side.
var open_id = @bookmark.value.open_id

pub live is_loading = @saved.is_loading
pub live cannot_save = @saved.is_unavailable or @saved.has_failed

// Saved letters that are damaged, or come from a newer version of the page.
pub live unreadable_count = @saved.unreadable.size

pub live letters = @saved.all.values().sorted_by(it => (it.started, it.id[..]))
pub live open: Letter? = @letters.first_where(it => it.id == @open_id) else @letters.first()
pub live bundles = letter.bundles(@letters)

// A letter that's open only because it came first stays open when an earlier one arrives.
task hold_place {
  restart on @open?.id

  if @open is some(first) { @open_id = first.id }
}

task add_samples_once {
  await until not @saved.is_loading
  if @bookmark.value.has_had_samples { return }
  if @saved.all.is_empty() and @unreadable_count == 0 {
    for sample in samples { @saved.set(sample.id, sample) }
  }

  @bookmark.change(it => it.has_had_samples = true)
}

pub fn set_text(id: Str, text: Str) { @saved.change(id, it => it.text = text) }

pub fn set_title(id: Str, title: Str) {
  note_originals()
  @saved.change(id, it => it.title = title)
}

pub fn set_writer(id: Str, writer: Str) { @saved.change(id, it => it.writer = writer) }

pub fn turn_to(take id: Text) {
  @bookmark.change(it => it.open_id = copy id)
  @open_id = id
}

pub fn start_letter() {
  id = page.uuid()
  @saved.set(id, Letter { id, started: Clock.now().ms() })
  turn_to(id)
}

pub fn remove(id: Str) {
  note_originals()
  @saved.remove(id)
}

// An older page's copy is traced by its title, so that's settled before a title changes or goes.
fn note_originals() {
  all = copy @letters
  for older in all.filter(it => copies.is_copy(it) and it.copy_of is none) {
    original = copies.original_id(older, all)
    @saved.change(older.id, it => it.copy_of = copy original)
  }
}

// Returns how many letters were added.
pub fn restore(from_backup: [Letter]) -> Int {
  added = backup.missing_from(@letters, from_backup, unreadable: @saved.unreadable)
  for it in added { @saved.set(it.id, it) }
  added.size
}
