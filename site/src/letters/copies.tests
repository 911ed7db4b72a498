fn restored(id: Str, of: Str?) -> Letter {
  Letter { id, title: "To Tom (from a backup)", copy_of: of.map(it => Text(it)) }
}

fn counted(collection: [Letter]) -> List<Text> {
  collection.filter(it => counts(it, collection)).map(it => it.id)
}

test "a letter that was never restored is no copy, whatever its title says" {
  expect counted([Letter { id: "a", title: "To Tom" }, restored("b", none)]) == ["a", "b"]
}

test "a copy stays with its original when that's given another title or writer" {
  original = Letter { id: "a", writer: "Ann", title: "To Thomas" }
  expect counted([original, restored("a+", each(none, some("a")))]) == ["a"]
}

test "an older copy isn't taken for one of another letter with the same title" {
  expect counted([Letter { id: "sample-1", title: "To Tom" }, restored("sample-12+", none)])
    == ["sample-1", "sample-12+"]
}

test "a letter that becomes a copy again takes its own copies with it" {
  expect counted([Letter { id: "a" }, restored("a+", "a"), restored("a++", "a+")]) == ["a"]
}

test "copies that a damaged backup says are each other's still count once" {
  expect counted([restored("a+", "a++"), restored("a++", "a+")]) == ["a+"]
}
