// The suggestions under the editor.
import icons { Icon }
import widgets/shortcuts
import ../state/collection
import ../state/commands
import ../state/desk
import ../state/puzzling
import ../suggesting/changes
import ../suggesting/offers { Offer, Quote }
import ../suggesting/queries
import ../text/lines { writers_line }
import ./editor { Tool }
import ./runs { Runs }

pub view Tray() {
  <section class="tray" aria-label="Suggestions">
    <header>
      if puzzling.current is some(query) {
        <h2>
          <span class="word"><Runs runs={offers.word_runs(puzzling.current_glyphs)}/></span>
          " "
          <small>{writers_line(desk.lines, query.word.line).name()}</small>
        </h2>
      } else {
        <h2>"Suggestions"</h2>
      }
      <span class="tally">{queries.tally(puzzling.all_queries)}</span>
      <Tool command={:previous_word} is_disabled={not puzzling.has_open_words}>
        <Icon name={icons.chevron_left}/>
      </Tool>
      <Tool command={:next_word} is_disabled={not puzzling.has_open_words}>
        <Icon name={icons.chevron_right}/>
      </Tool>
    </header>
    if puzzling.current is some(query) {
      <Offers/>
      <OwnReading key={(collection.open?.id else "", query.start)}/>
    } else if puzzling.has_open_words {
      <p class="hint">
        "Put the caret in a word that has dots or doubtful letters, or step to one with the arrows."
      </p>
    } else {
      <p class="hint">
        "Nothing is waiting to be read. When a word defeats you, type a dot for each missing letter, as in "
        <code>"ho..e"</code>
        ", and the writer's own words that fit will show here."
      </p>
    }
  </section>
}

view Offers() {
  if puzzling.offered.is_empty() {
    <p class="hint">{why_none()}</p>
  } else {
    <p class="lead">"Words that fit, from {puzzling.sources().join(" and ")}"</p>
    <ol class="offers">
      for i, offer in puzzling.offered key i {
        <li><OfferButton offer={offer} number={i + 1}/></li>
      }
    </ol>
  }
}

fn why_none() -> Text {
  var reasons = List<Text>()
  searched = puzzling.sources().join(" or ")
  if not searched.is_empty() {
    reasons.push("No word that's certain in {searched} fits this one.")
  }

  if not desk.strays.is_empty() {
    reasons.push("This letter isn't searched while it has a stray mark.")
  }

  if puzzling.writer.is_empty() {
    reasons.push("Name the writer above, and their other letters will be searched.")
  } else if puzzling.other_letters.is_empty() {
    reasons.push("There are no other letters by {puzzling.writer} to search yet.")
  }

  reasons.join(" ")
}

view OfferButton(offer: Offer, number: Int) {
  <button class="plain offer" aria-pressed={offer.is_in_place} on.click={puzzling.accept(number)}>
    <span class="word"><Runs runs={offer.word}/></span>
    <span class="grounds">
      if offer.quote is some(quote) { <Quoted quote={quote}/> }
      <small class="notes">{offer.notes.join(" · ")}</small>
    </span>
    if offer.is_in_place {
      <span class="in-place"><Icon name={icons.check}/>"As typed"</span>
    } else if commands.accepting.get(number - 1) is some(command) {
      <span class="keys" aria-hidden="true"><shortcuts.KeyCaps keys={command.shortcut()}/></span>
    }
  </button>
}

view Quoted(quote: Quote) {
  <span class="quote">
    <Runs runs={quote.before}/>
    <mark><Runs runs={quote.word}/></mark>
    <Runs runs={quote.after}/>
  </span>
  <small class="source">{quote.source}</small>
}

view OwnReading() {
  var typed = ""
  var is_refused = false

  fn submit() {
    @is_refused = not puzzling.accept_own(copy @typed)
    if not @is_refused { @typed = "" }
  }

  <form on.submit={submit()}>
    <input
      aria-label="Your own guess"
      placeholder="Your own guess"
      autocomplete="off"
      autocapitalize="off"
      aria-invalid={@is_refused}
      value={edit @typed}
      on.input={@is_refused = false}
    />
    <button class="small" disabled={@typed.is_blank()}>"Supply"</button>
    if puzzling.current_glyphs.any(glyph => glyph.role() is :supplied) {
      <button type="button" class="small end" on.click={puzzling.take_back()}>
        "Take back the guess"
      </button>
    } else if puzzling.current_glyphs.any(changes.could_be_full_stop) {
      <button type="button" class="small end" on.click={puzzling.treat_dots_as_stops()}>
        "Treat as full stops"
      </button>
    }
    if @is_refused {
      <p class="danger" role="alert">
        "Type the whole word, with its certain letters as they are and something for each gap."
        if puzzling.current is some(query) and not query.word.breaks.is_empty() {
          " It needs a letter for each of its lines."
        }
      </p>
    }
  </form>
}
