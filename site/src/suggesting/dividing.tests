import ../helpers { picked }
import ./tray_steps { both_versions, guessed, taken_back }

fn unmarked(text: Str) -> Text {
  text.replace("[", "").replace("]", "").replace("\u{323}", "")
}

test "a guess at a split word reads whole, and has letters on both lines" {
  (source, typed, copied, reading) = each(
    ("my \{bro}-\n\{ther} is well", "mother", "my mo-\nther is well", "my mother is well"),
    ("my gr..-\n.. is well", "grandmother", "my grandmo-\nther is well", "my grandmother is well"),
    ("a wa\{rr}-\n\{n} day", "warm", "a war-\nm day", "a warm day"),
    ("this \{mor}-\n\{ning}. Then", "evening", "this eve-\nning. Then", "this evening. Then"),
    ("this \{mor}-\n\{ning}\nand", "evening", "this eve-\nning\nand", "this evening and"),
    ("in 18-\n·· or", "1847", "in 18-\n47 or", "in 1847 or"),
    ("o-\n·er it", "o'er", "o-\n'er it", "o'er it"),
  )

  after = guessed(source, typed) else panic("refused")
  expect both_versions(after).map(unmarked) == [copied, reading]
  expect both_versions(taken_back(after) else panic("refused")) == both_versions(source)
}

test "one that can't leave a letter on each line is refused" {
  expect guessed("\{r}-\n\{n}", "m") is none and guessed("·-\n·-\n·", "ab") is none
  expect guessed("·-\n·", "a-") is none and guessed("far\{r}-\n\{n}", "farm") is none
}

test "an uncertain word on several lines takes any guess that has a letter for each" (
  widths: List<u8>,
  length: u8,
) {
  lines = widths.first_items(4).map(width => picked(["·", "···", `{rn}`, `{n}`], width))
  typed = "manoeuvring"[..length % 11 + 1]
  if lines.is_empty() { return }
  expect (guessed(lines.join("-\n"), typed) is not none) == (typed.size >= lines.size)
}
