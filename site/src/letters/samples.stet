// The invented letters that a first visit starts with.
import ./letter { Letter }

const ann_march: Str = embed "samples/ann-march.txt"
const ann_june: Str = embed "samples/ann-june.txt"
const ann_november: Str = embed "samples/ann-november.txt"
const thomas_lisbon: Str = embed "samples/thomas-lisbon.txt"
const thomas_cadiz: Str = embed "samples/thomas-cadiz.txt"

pub const samples: List<Letter> = [
  sample(1, "Ann Pethick", "To her sister, March 1847", ann_march),
  sample(2, "Ann Pethick", "To her aunt, November 1846", ann_november),
  sample(3, "Ann Pethick", "To her brother, June 1846", ann_june),
  sample(4, "Thomas Rundle", "From Cadiz, July 1851", thomas_cadiz),
  sample(5, "Thomas Rundle", "From Lisbon, May 1851", thomas_lisbon),
]

fn sample(number: Int, writer: Str, title: Str, text: Str) -> Letter {
  Letter { id: "sample-{number}", writer, title, text: text.trim(), started: number }
}
