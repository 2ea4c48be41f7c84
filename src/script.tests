test "each action reads back as it was written" {
  line = each(
    "on a",
    "off b a",
    "retire b a",
    "post b two  words # kept",
    "read a",
    "hold a b",
    "release b a",
    "drop b a",
    "status",
  )
  script = parse("# A comment.\r\n hosts\ta b\r\n\r\n  {line} \r\n")
  expect script.names == ["a", "b"]
  expect script.actions.map(action => line_for(action, script.names)) == [line]
}

test "a mistake is reported with its line" {
  (line, message) = each(
    ("on", "expected: on HOST..."),
    ("retire", "expected: retire HOST..."),
    ("post a", "expected: post HOST TEXT"),
    ("read a b", "expected: read HOST"),
    ("hold a", "expected: hold FROM TO"),
    ("status a", "expected: status"),
    ("release a a", "a link joins two different hosts"),
    ("drop a", "expected: drop FROM TO"),
    ("drop a b a", "expected: drop FROM TO"),
    ("drop a a", "a link joins two different hosts"),
    ("drop a c", "no host is named \"c\""),
    ("off a c", "no host is named \"c\""),
    ("hosts c", "\"hosts\" isn't one of: on, off, post, read, hold, release, status, retire, drop"),
  )
  expect parse("hosts a b\n\n{line}") fails e and e == Mistake { line_number: 3, message }
}

test "a script has to name its hosts first, and each once" {
  expect parse(each("", "hosts", "on a", "hosts a a")) fails Mistake { line_number: 1, .. }
}

test "any line is either read or refused" (start: Command, rest: Text) {
  script = parse("hosts a b\n{start.name} a {rest}") catch _ { return }
  expect not script.actions.is_empty()
}

test "a comment at the end of a line is never taken for hosts" (comment: Text) {
  lines = each("hosts a b", "hosts a b\non a", "hosts a b\noff a", "hosts a b\nread a")
  expect parse("{lines} #{comment.replace("\n", " ")}") fails e
    and e.line_number == lines.lines().size
}
