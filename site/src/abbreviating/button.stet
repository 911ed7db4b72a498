// The Abbreviation button, and the place to start reading this folder.
//
// A press finds the room for a meaning (room.stet), and fills in one that has been given before
// (recall.stet), out of those that the writer's letters have (meanings.stet). Failing that it
// leaves "<>" to type into. sheet.stet finds the ends of an abbreviation for all of them.
import ../letters/letter { Letter }
import ../text/marking { opened, stepped_out }
import ../text/notation { typed_in }
import ../text/rewrite { Edit }
import ./recall { as_copied, is_filled_in, with_meaning_recalled }
import ./room { Room, room_at }

// `others` are the writer's other letters.
pub fn press(source: Str, caret: Int, others: [Letter]) -> Edit? {
  spec unaided = with_nothing_recalled(source, room_at(source, caret))

  // No press changes the line-for-line copy, and one is only refused if it would.
  claim if result is some(change) { as_copied(change.text) == as_copied(source) }
  claim if result is none { as_copied(unaided.text) != as_copied(source) }

  // It does what it would with nothing remembered, or else fills in a meaning where there's room.
  claim if result is some(change) {
    change == unaided
      or any at in room_at(source, caret).places() { is_filled_in(change, source, at) }
  }

  room = room_at(source, caret)
  if with_meaning_recalled(source, room.places(), others) is some(change) { return change }

  plain = with_nothing_recalled(source, room)
  if as_copied(plain.text) == as_copied(source) { plain } else { none }
}

fn with_nothing_recalled(source: Str, room: Room) -> Edit {
  match room {
    :free(at, _) => opened(source, at, :meaning)
    :taken(start) => Edit { text: source, caret: start }
    :inside(caret) => past_meaning(source, caret)
  }
}

// Steps out of the meaning that the caret is in, and closes it there if nothing else does.
fn past_meaning(source: Str, caret: Int) -> Edit {
  closer = typed_in(source).first_where(it => it.is_mark() and it.at >= caret and it.char == '>')
    else return Edit { text: "{source[..caret]}>{source[caret..]}", caret: caret + 1 }
  stepped_out(source, closer.at, :meaning)
}
