import icons { Icon }
import extra/panes { Pane, Panes }
import widgets/dialog
import widgets/toasts
import widgets/tooltips
import ./state/collection
import ./state/commands
import ./views/editor { Editor, Toolbar }
import ./views/heading { Heading }
import ./views/masthead { Masthead }
import ./views/shelf { Shelf }
import ./views/tray { Tray }
import ./views/versions_pane { Printout, VersionsPane }

// A transcription may be hours of someone's work.
claim before collection.remove(_) { dialog.confirm returned true }

// The browser takes the page as it stands, and nothing is drawn until the code that asks has
// paused.
claim before Window.print() { Window.next_frame returned _ }

const layout = [
  Pane { label: "Letters", size: 240, least: 160, collapses: true },
  Pane { label: "Desk", least: 440 },
  Pane { label: "Versions", size: 440, least: 320 },
]

const wide_window = "(min-width: 1100px)"

var is_wide = Window.matches_media(wide_window)

task follow_window {
  loop {
    await Window.wait_for(["resize"])
    @is_wide = Window.matches_media(wide_window)
  }
}

// The warning can be dismissed, since nothing in the page can mend such a letter.
task warn_of_unreadable_letters {
  restart on collection.unreadable_count

  if collection.unreadable_count == 0 { return }
  letters = collection.unreadable_count.with_noun("saved letter", "saved letters")
  toasts.show(
    "{letters} can't be read by this version of the page, and won't be on the shelf or in a backup.",
    kind: :warning,
    duration: 0s,
  )
}

view Page() {
  // The editor hears the same keys for itself, and other fields keep theirs.
  <div class="app" on.keydown={if not event.in_text_field { commands.press(event) }}>
    <Masthead/>
    if collection.cannot_save {
      <p class="alert danger" role="alert">
        "This browser isn't saving your work. Use Back up before you close the page."
      </p>
    }
    <main>
      if collection.open is none {
        if not collection.is_loading { <NoLetters/> }
      } else if @is_wide {
        <ThreePanes/>
      } else {
        <Compact/>
      }
    </main>
    <Printout/>
    <dialog.ConfirmDialog/>
    <toasts.ToastList/>
    <tooltips.Tooltips/>
  </div>
}

view ThreePanes() {
  <Panes panes={layout}>
    view pane(index) {
      match index {
        0 => <Shelf/>
        1 => <Workbench/>
        else => <VersionsPane/>
      }
    }
  </Panes>
}

// With less room, the shelf goes in a drawer.
view Compact() {
  var shows_shelf = false

  <div class="compact">
    <button class="ghost drawer-handle" on.click={@shows_shelf = true}>
      <Icon name={icons.library}/>"All letters"
    </button>
    <Workbench/>
    <VersionsPane/>
  </div>
  if @shows_shelf {
    <dialog.Sheet
      side={:left}
      class="drawer"
      aria-label="All letters"
      on.close={@shows_shelf = false}
    >
      <Shelf on.choose={@shows_shelf = false}/>
    </dialog.Sheet>
  }
}

view Workbench() {
  open = collection.open else return

  <section class="workbench" aria-label="Desk" key={open.id}>
    <Heading open={open}/>
    <Toolbar/>
    <Editor/>
    <Tray/>
  </section>
}

view NoLetters() {
  <div class="empty">
    <h2>"The desk is clear"</h2>
    <p>"Lay an original beside you, and type it up line for line."</p>
    <button class="primary" on.click={heading.start_letter()}>"New letter"</button>
  </div>
}
