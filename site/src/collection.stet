// The letters that this browser keeps, and which of them is open.
import json { Json }
import storage
import ./letter { Letter }
import ./samples { samples }

data Bookmark { open_id: Text = "", has_had_samples: Bool = false }
Bookmark is Json

// Counts the times that another tab has changed the collection.
pub var outside_changes = 0

live saved = storage.records<Letter>("letters", on.outside_change: @outside_changes += 1)
live bookmark = storage.slot("bookmark", Bookmark {})

// Each tab has its own, so that two letters can be open side by side.
var open_id = @bookmark.value.open_id

pub live is_loading = @saved.is_loading
pub live cannot_save = @saved.is_unavailable or @saved.has_failed

pub live letters = @saved.all.values().sorted_by(letter => (letter.started, letter.id[..]))
pub live open: Letter? = @letters.first_where(letter => letter.id == @open_id) else @letters.first()

task add_samples_once {
  await until not @saved.is_loading
  if @bookmark.value.has_had_samples { return }
  if @saved.all.is_empty() {
    for sample in samples { @saved.set(sample.id, sample) }
  }

  @bookmark.change(it => it.has_had_samples = true)
}

pub fn set_text(id: Str, text: Str) { @saved.change(id, letter => letter.text = text) }
