fn Record.whole(self) -> List<Update> { @updates(List.filled(@entries.size, 0)) }

fn Record.texts(self) -> List<Text> { @board().map(((_, post)) => post.text) }

test "combined records rule out more hosts than either does alone" {
  var first = Record(4), second = Record(4)
  first.mourn(2, 1)
  second.mourn(3, 1)
  expect first.listed() == [0, 1, 3] and second.listed() == [0, 1, 2]

  first.combine(second.whole())
  expect first.listed() == [0, 1]
}

test "old news of a crash doesn't rule out a host that has joined again" {
  var stale = Record(2), fresh = Record(2)
  stale.mourn(1, 1)
  fresh.join(1, 2)
  fresh.combine(stale.whole())
  expect fresh.listed() == [0, 1]
}

test "an update carries only the missing posts, and can arrive twice" {
  var source = Record(2), target = Record(2)
  source.add_post(0, "a")
  target.combine(source.whole())
  source.add_post(0, "b")

  updates = source.updates([1, 0])
  expect updates[0].posts == [Post { text: "b", stamp: 1 }]
  expect not Record(2).can_combine(updates)
  expect target.can_combine(updates) and target.is_behind(updates)

  target.combine(updates)
  expect not target.is_behind(updates)
  target.combine(updates)
  expect target == source
}

test "a reply follows the post that it answers, and ties go by host" {
  var first = Record(2), second = Record(2)
  second.add_post(1, "question")
  first.add_post(0, "unrelated")
  first.combine(second.whole())
  first.add_post(0, "reply")
  second.combine(first.whole())
  expect first.texts() == ["unrelated", "question", "reply"]
  expect second.texts() == first.texts()
}

test "news of a retirement is kept once, and doesn't rule the host out" {
  var record = Record(3)
  record.note_retirements([1])
  record.note_retirements([2, 1])
  expect record.retired == [1, 2] and record.listed() == [0, 1, 2]
}
