// Draws a stretch of a letter as it looks on the page.
import ../versions/version { Run }

// `on.pick` is given the place in the transcription of any uncertain letters that are clicked.
pub view Runs(runs: [Run], on.pick: Int) {
  for i, run in runs key i {
    // Nobody struck out or raised an aside, even if it's in the middle of what they did.
    if run.voice is not :writer {
      <span class="aside is-{run.voice.name}">{run.text}</span>
    } else if run.is_added {
      <ins><Letters run={run} on.pick={on.pick(run.at)}/></ins>
    } else {
      <Letters run={run} on.pick={on.pick(run.at)}/>
    }
  }
}

// The click is only a short cut. The keyboard reaches the same words by the arrows under the
// editor.
view Letters(run: Run, on.pick) {
  <span
    class="is-{run.role.name}"
    role="presentation"
    on.click={if run.role is not :certain { on.pick() }}
  >
    if run.is_crossed { <del>{run.text}</del> } else { {run.text} }
  </span>
}
