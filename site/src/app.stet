import icons { Icon }
import extra/panes { Pane, Panes }
import widgets/toasts
import widgets/tooltips
import ./collection
import ./editor { Editor, Toolbar }
import ./tray { Tray }
import ./versions_pane { VersionsPane }

const layout = [
  Pane { label: "Transcription", least: 420 },
  Pane { label: "Versions", size: 440, least: 320 },
]

view Page() {
  <div class="app">
    <header class="masthead">
      <h1><Icon name={icons.feather}/>"Old Letter Transcriber"</h1>
    </header>
    if collection.cannot_save {
      <p class="alert danger" role="alert">"This browser isn't saving your work."</p>
    }
    <main>
      if not collection.is_loading {
        <Panes panes={layout}>
          view pane(index) {
            if index == 0 {
              <section class="workbench" aria-label="Desk"><Toolbar/><Editor/><Tray/></section>
            } else {
              <VersionsPane/>
            }
          }
        </Panes>
      }
    </main>
    <toasts.ToastList/>
    <tooltips.Tooltips/>
  </div>
}
