// The six marks of the notation, and the pen that keeps track of which are open.

pub table Mark | opener: Char | closer: Char {
  crossed      | '~'          | '~'
  added        | '^'          | '^'
  doubtful     | '{'          | '}'
  supplied     | '['          | ']'
  meaning      | '<'          | '>'
  seen         | '⟪'          | '⟫'
}

pub fn is_mark(char: Char) -> Bool {
  char is '~' | '^' | '{' | '}' | '[' | ']' | '<' | '>' | '⟪' | '⟫'
}

// The marks that are open at some point of a transcription.
pub data Pen {
  is_crossed: Bool = false,
  is_added: Bool = false,
  is_doubtful: Bool = false,
  is_supplied: Bool = false,
  is_meaning: Bool = false,
  is_seen: Bool = false,
}

// The pen once `sign` has been read.
pub fn Pen.after(self, sign: Char) -> Pen {
  match sign {
    '~' => Pen { ..self, is_crossed: not @is_crossed }
    '^' => Pen { ..self, is_added: not @is_added }
    '{' | '}' => Pen { ..self, is_doubtful: sign == '{' }
    '[' | ']' => Pen { ..self, is_supplied: sign == '[' }
    '<' | '>' => Pen { ..self, is_meaning: sign == '<' }
    '⟪' | '⟫' => Pen { ..self, is_seen: sign == '⟪' }
    else => self
  }
}

pub fn Pen.has(self, mark: Mark) -> Bool {
  match mark {
    :crossed => @is_crossed
    :added => @is_added
    :doubtful => @is_doubtful
    :supplied => @is_supplied
    :meaning => @is_meaning
    :seen => @is_seen
  }
}

pub fn Pen.having(self, mark: Mark, is_open: Bool) -> Pen {
  claim every other: Mark {
    result.has(other) == if other == mark { is_open } else { @has(other) }
  }

  if @has(mark) == is_open {
    self
  } else {
    @after(if is_open { mark.opener } else { mark.closer })
  }
}
