// A version of a letter that's ready to be read, with its supplied letters in brackets.
import ../text/notation { Glyph, Role, Voice }

// A bracket has the glyph that it stands beside, whose look it shares.
pub type Sign = glyph(Glyph) | opening(Glyph) | closing(Glyph)

pub fn Sign.char(self) -> Char {
  // A square bracket always means that letters were supplied.
  claim (result == '[') == (self is :opening(_))
  claim (result == ']') == (self is :closing(_))
  claim if self is :glyph(glyph) { result == glyph.char() or glyph.char() is '[' | ']' }

  match self {
    :opening(_) => '['
    :closing(_) => ']'
    :glyph(glyph) => match glyph.char() {
      '[' => '［'
      ']' => '］'
      else => glyph.char()
    }
  }
}

pub fn Sign.nearest_glyph(self) -> Glyph {
  match self {
    :glyph(glyph) | :opening(glyph) | :closing(glyph) => glyph
  }
}

fn Sign.is_glyph(self) -> Bool { self is :glyph(_) }

fn Sign.is_supplied(self) -> Bool { self is :glyph(glyph) and glyph.role() is :supplied }

// Whether a bracket is open just after this sign, and whether one has to be just before it.
fn Sign.leaves_open(self) -> Bool { self is :opening(_) or @is_supplied() }
fn Sign.needs_open(self) -> Bool { self is :closing(_) or @is_supplied() }

// Both versions are of this type, so neither can be made with a supplied letter outside brackets,
// or with any other letter inside them.
pub type Version { pub readonly signs: List<Sign> }
  claim every i in 1..@signs.size { @signs[i - 1].leaves_open() == @signs[i].needs_open() }
  claim @signs.is_empty() or not (@signs[0].needs_open() or @signs[@signs.size - 1].leaves_open())

// What the version says, without its brackets.
pub fn Version.glyphs(self) -> List<Glyph> {
  claim result == without_brackets(@signs)

  @signs.filter(sign => sign.is_glyph()).map(sign => sign.nearest_glyph())
}

spec fn without_brackets(signs: [Sign]) -> [Glyph] {
  signs.filter(sign => sign.is_glyph()).map(sign => sign.nearest_glyph())
}

pub fn Version.new(glyphs: [Glyph]) -> Version {
  claim result.glyphs() == glyphs

  var signs = List<Sign>()
  for i, glyph in glyphs {
    invariant without_brackets(signs) == glyphs[..i]
    invariant (signs.last() is some(last) and last.leaves_open())
      == (is_supplied_at(glyphs, i - 1) and is_supplied_at(glyphs, i))

    is_supplied = is_supplied_at(glyphs, i)
    if is_supplied and not is_supplied_at(glyphs, i - 1) { signs.push(:opening(glyph)) }
    signs.push(:glyph(glyph))
    if is_supplied and not is_supplied_at(glyphs, i + 1) { signs.push(:closing(glyph)) }
  }

  Version { signs }
}

fn is_supplied_at(glyphs: [Glyph], at: Int) -> Bool {
  glyphs.get(at) is some(glyph) and glyph.role() is :supplied
}

// A stretch of a line that all looks the same. `at` is where it starts in the transcription.
pub data Run { text: Text, role: Role, is_crossed: Bool, is_added: Bool, voice: Voice, at: Int }

// A character as it's shown: with its role and its voice, and whether it's crossed out or added.
data Shown { char: Char, role: Role, is_crossed: Bool, is_added: Bool, voice: Voice }

spec fn Sign.shown(self) -> Shown {
  glyph = @nearest_glyph()
  Shown {
    char: @char(),
    role: glyph.role(),
    is_crossed: glyph.pen.is_crossed,
    is_added: glyph.pen.is_added,
    voice: glyph.voice(),
  }
}

spec fn Run.shown(self) -> [Shown] {
  @text.chars.list().map(char => Shown {
    char,
    role: @role,
    is_crossed: @is_crossed,
    is_added: @is_added,
    voice: @voice,
  })
}

// All that the version says, with its brackets and its line breaks.
pub spec fn Version.chars(self) -> [Char] { @signs.map(sign => sign.char()) }

pub spec fn chars_in(runs: [Run]) -> [Char] { runs.flat_map(run => run.text.chars.list()) }

pub fn Version.lines(self) -> List<List<Run>> {
  // Each line has the characters and brackets between two line breaks, each with its own look.
  spec parts = @signs.split_where(sign => sign.char() == '\n')
  claim result.size == parts.size
  claim every i, line in result {
    line.flat_map(run => run.shown()) == parts[i].map(sign => sign.shown())
  }

  claim result.flat_map(line => chars_in(line) + ['\n']) == @chars() + ['\n']

  lines = @signs.split_where(sign => sign.char() == '\n').map(runs_of)
  proof lines_rejoin(@signs, lines)
  lines
}

proof fn lines_rejoin(signs: [Sign], lines: [List<Run>]) {
  spec parts = signs.split_where(sign => sign.char() == '\n')

  require lines.size == parts.size
  require every i, line in lines { chars_in(line) == parts[i].map(sign => sign.char()) }

  claim lines.flat_map(line => chars_in(line) + ['\n']) == signs.map(sign => sign.char()) + ['\n']

  if signs.find_where(sign => sign.char() == '\n') is some(end) {
    lines_rejoin(signs[end + 1..], lines[1..])
    prove lines == [lines[0]] + lines[1..]
  }
}

fn runs_of(line: [Sign]) -> List<Run> {
  claim result.flat_map(run => run.shown()) == line.map(sign => sign.shown())
  claim chars_in(result) == line.map(sign => sign.char())

  var runs = List<Run>()
  chunks = line.chunks_by(look_of)
  for i, chunk in chunks {
    invariant runs.flat_map(run => run.shown())
      == chunks[..i].flat_map(it => it).map(sign => sign.shown())
    invariant chars_in(runs) == chunks[..i].flat_map(it => it).map(sign => sign.char())

    runs.push(run_of(chunk))
  }

  runs
}

pub proof fn chunks_rejoin<T: Exact, K: Equal + Exact>(items: [T], key: fn(T) -> K) {
  claim identical(items.chunks_by(key).flat_map(chunk => chunk), items)

  if items.size > 0 { chunks_rejoin(items[items.chunks_by(key)[0].size..], key) }
}

fn look_of(sign: Sign) -> (Role, Bool, Bool, Voice) {
  glyph = sign.nearest_glyph()
  (glyph.role(), glyph.pen.is_crossed, glyph.pen.is_added, glyph.voice())
}

fn run_of(signs: [Sign]) -> Run {
  claim result.text.chars.list() == signs.map(sign => sign.char())
  claim if signs.all(sign => look_of(sign) == look_of(signs[0])) {
    result.shown() == signs.map(sign => sign.shown())
  }

  (role, is_crossed, is_added, voice) = look_of(signs[0])
  text = notation.text_of(signs.map(sign => sign.char()))
  Run { text, role, is_crossed, is_added, voice, at: signs[0].nearest_glyph().token.at }
}
