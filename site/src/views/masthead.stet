// The bar along the top, with what applies to the whole collection.
import browser
import icons { Icon }
import time
import uploads
import widgets/toasts
import ../letters/backup
import ../state/collection
import ./help { Help }
import ./word_list { WordList }

fn back_up() {
  today = time.date(Clock.now() + 1m * Window.utc_offset_minutes())
  Files.download(File([backup.encode(collection.letters)], "letters-{today}.json"))
}

action restore(file: File) {
  queue if running

  letters = backup.decode(await Files.read_text(file) else "") else {
    toasts.show("{Files.name(file)} isn't a backup from this page.", kind: :error)
    return
  }

  await until not collection.is_loading
  count = collection.restore(letters)
  if count == 0 {
    toasts.show("Every letter in that backup is already here.")
  } else {
    toasts.show("Added {count.with_noun("letter", "letters")} from the backup.", kind: :success)
  }
}

type Overlay = words | help

pub view Masthead() {
  var overlay: Overlay? = none

  <header class="masthead">
    <h1><Icon name={icons.feather}/>"Old Letter Transcriber"</h1>
    <button class="ghost" disabled={collection.open is none} on.click={@overlay = :words}>
      <Icon name={icons.book_open}/>
      <span>"Writer's words"</span>
    </button>
    <button
      class="ghost"
      data-tip="Download every letter as one file"
      disabled={collection.letters.is_empty()}
      on.click={back_up()}
    >
      <Icon name={icons.archive}/><span>"Back up"</span>
    </button>
    <uploads.FileButton
      class="ghost"
      data-tip="Add the letters from a backup"
      accept=".json"
      on.files={for file in value { restore(file) }}
    >
      <Icon name={icons.archive_restore}/><span>"Restore"</span>
    </uploads.FileButton>
    <button class="ghost" on.click={@overlay = :help}>
      <Icon name={icons.circle_help}/><span>"Help"</span>
    </button>
  </header>
  match @overlay {
    some(:words) => <WordList on.close={@overlay = none}/>
    some(:help) => <Help on.close={@overlay = none}/>
    none => {}
  }
}
