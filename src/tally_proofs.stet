// The lemmas that take a release's counts through `Board.apply`, which says only that it changes
// one task.
part of release_tally

// If only one task has changed, then only that one changes a count.
proof fn others_count_the_same(
  before: Map<Text, Task>,
  after: Map<Text, Task>,
  id: Text,
  counts: fn(Task) -> Bool,
) {
  require every other: Text {
    other == id or identical(after.get(other), before.get(other))
  }

  claim after.values().count(counts) - Int(after.get(id) is some(task) and counts(task))
    == before.values().count(counts) - Int(before.get(id) is some(task) and counts(task))

  others_count_no_more(before, after, id, counts)
  others_count_no_more(after, before, id, counts)
  count_of_others(before, id, counts)
  count_of_others(after, id, counts)
}

proof fn others_count_no_more(
  left: Map<Text, Task>,
  right: Map<Text, Task>,
  id: Text,
  counts: fn(Task) -> Bool,
) {
  require every other: Text { other == id or identical(left.get(other), right.get(other)) }

  claim left.entry_list().count(entry => entry.key != id and counts(entry.value))
    <= right.entry_list().count(entry => entry.key != id and counts(entry.value))

  spec on_left = left.entry_list().filter(entry => entry.key != id and counts(entry.value))
  spec on_right = right.entry_list().filter(entry => entry.key != id and counts(entry.value))
  prove left.entry_list().all_distinct(entry => entry.key)
  prove every entry in on_left { right.entry_list().any(other => identical(other, entry)) }
  pigeonhole(on_left, entry => entry.key, on_right.map(entry => entry.key))
}

proof fn count_of_others(tasks: Map<Text, Task>, id: Text, counts: fn(Task) -> Bool) {
  claim tasks.entry_list().count(entry => entry.key != id and counts(entry.value))
    == tasks.values().count(counts) - Int(tasks.get(id) is some(task) and counts(task))
}
