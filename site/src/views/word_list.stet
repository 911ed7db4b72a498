// All the evidence for the open letter, to browse when no suggestion is right.
import fields { Fields }
import extra/data_table { DataTable }
import widgets/dialog
import ../state/desk
import ../state/puzzling
import ../suggesting/evidence { Entry }
import ../text/notation

data Row { word: Text, uses: Int, letters: Int }
Row is Fields

fn row_of(entry: Entry) -> Row {
  Row {
    word: notation.text_of(entry.spelling()),
    uses: entry.sightings.size,
    letters: Set.of(entry.sightings.map(sighting => sighting.letter_id)).size,
  }
}

pub view WordList(on.close) {
  live rows = puzzling.vocabulary.map(row_of)
  live columns = [
    data_table.column("word", "Word"),
    data_table.column("uses", "Uses"),
    data_table.column("letters", "Letters that have it"),
  ]
  live table = data_table.table(@rows, row => row.word, @columns, default_sort: "word")

  searched = puzzling.sources().join(" and ")

  <dialog.Dialog class="word-list" aria-label="Writer's words" on.close={on.close()}>
    <header>
      <h2>"Writer's words"</h2>
      <button on.click={on.close()}>"Close"</button>
    </header>
    if not searched.is_empty() {
      <p>
        "{@rows.size.with_noun("word", "words")} read with certainty in {searched}. Every suggestion comes from this list."
      </p>
    }
    if not desk.strays.is_empty() {
      <p>"This letter's own words are left out while it has a stray mark."</p>
    }
    if puzzling.writer.is_empty() {
      <p>
        "Name this letter's writer, and the words from their other letters will be listed here too."
      </p>
    }
    if not @rows.is_empty() { <DataTable table={@table} label="Words"/> }
  </dialog.Dialog>
}
