// The open letter's title and writer.
import icons { Icon }
import unicode
import widgets/combobox
import widgets/dialog
import ../letters/copies
import ../letters/letter { Letter }
import ../state/collection

const writer_id = "writer"

pub fn start_letter() {
  collection.start_letter()
  Window.focus(writer_id)
}

action ask_to_delete(id: Text, name: Text) {
  skip if running

  detail = "Its transcription will be erased from this browser, and can't be brought back."
  if await dialog.confirm(
    "Delete “{name}”?",
    detail: detail,
    accept: "Delete",
    is_destructive: true,
  ) {
    collection.remove(id)
  }
}

// The writers that have been named before, so that one person isn't entered in two ways.
fn writers_like(typed: Str) -> List<Text> {
  key = unicode.name_key(typed)
  collection.bundles
    .filter(bundle => bundle.writer_key.contains(key) and bundle.writer_key != key)
    .map(bundle => bundle.writer)
}

pub view Heading(open: Letter) {
  <header class="heading">
    <label class="writer">
      "Writer"
      <combobox.Combobox
        id={writer_id}
        placeholder="Who wrote it?"
        text={open.writer}
        options={writers_like(open.writer)}
        no_options=""
        on.input={collection.set_writer(open.id, value)}
        on.pick={collection.set_writer(open.id, value)}
      >
        view row(writer) { {writer} }
      </combobox.Combobox>
    </label>
    <label class="title">
      "Title"
      <input
        placeholder="To whom, and when?"
        autocomplete="off"
        value={open.title}
        on.input={collection.set_title(open.id, value)}
      />
    </label>
    <button
      class="ghost icon"
      aria-label="Delete this letter"
      data-tip="Delete this letter"
      on.click={ask_to_delete(open.id, open.name())}
    >
      <Icon name={icons.trash_2}/>
    </button>
  </header>
  if not copies.counts(open, collection.letters) {
    <p class="uncounted" role="status">
      <Icon name={icons.info}/>
      <span>
        "This is a copy, and doesn't count as evidence. Taking “{copies.note}” out of its title makes it a letter of its own. Until then, its words are only suggested within it."
      </span>
    </p>
  }
}
