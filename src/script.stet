// The text form of a simulation: a line that names the hosts, and then an action on each line.
import ./packet { Link }
import ./record { HostId }
import ./simulation { Action }

pub data Script { names: List<Text>, actions: List<Action> }

pub data Mistake { line_number: Size, message: Text }

type BadLine { message: Text }

pub fn parse(text: Str) -> Script fails Mistake {
  var script = Script { names: [], actions: [] }
  for index, line in text.lines() {
    if line.is_blank() or line.trim().starts_with("#") { continue }
    script.add_line(line) catch e { fail Mistake { line_number: index + 1, message: e.message } }
  }

  if script.names.is_empty() { fail Mistake { line_number: 1, message: hosts_come_first } }
  script
}

const hosts_come_first = "a script begins by naming its hosts, as in: hosts ann bo cy"

fn Script.add_line(edit self, line: Str) {
  (command, rest) = first_word(line)
  if not @names.is_empty() { return @actions.push(parse_action(command, rest, @names)) }

  names: List<Text> = rest.words().map(word => word)
  if command != "hosts" or names.is_empty() { fail BadLine { message: hosts_come_first } }
  if objection_to(names) is some(message) { fail BadLine { message } }
  @names = names
}

// Why these can't be the hosts' names, if they can't. A random run prints its actions as a script's
// lines, so its names follow the same rules.
pub fn objection_to(names: [Text]) -> Text? {
  for name in names {
    if name.starts_with("#") { return "a host's name can't begin with #, as a comment does" }
    if name.is_empty() or name.char_list().any(char => char == ' ' or char.is_unsafe_to_print()) {
      return "a host's name has to be one word, with no control characters"
    }
  }

  if Set.of(names).size < names.size { "two hosts have the same name" } else { none }
}

fn first_word(text: Str) -> (Str, Str) {
  trimmed = text.trim()
  word = trimmed.words().first() else ""
  (word, trimmed[word.size..].trim())
}

table Command | usage: Str {
  on          | "on HOST..."
  off         | "off HOST..."
  post        | "post HOST TEXT"
  read        | "read HOST"
  hold        | "hold FROM TO"
  release     | "release FROM TO"
  status      | "status"
  retire      | "retire HOST..."
  drop        | "drop FROM TO"
}

fn parse_action(word: Str, rest: Str, names: [Text]) -> Action {
  command = Command.from_name(word) else {
    known = Command.all.map(each => each.name).join(", ")
    fail BadLine { message: "\"{word}\" isn't one of: {known}" }
  }

  (host_words, text) = if command is :post { first_word(rest) } else { (rest, "") }
  ids = host_words.words().map(name => find_host(name, names))
  match (command, ids[..]) {
    (:on, [_, ..]) => :on(ids)
    (:off, [_, ..]) => :off(ids)
    (:retire, [_, ..]) => :retire(ids)
    (:post, [id]) if not text.is_empty() => :post(id, text)
    (:read, [id]) => :read(id)
    (:hold, [from, to]) => :hold(link(from, to))
    (:release, [from, to]) => :release(link(from, to))
    (:drop, [from, to]) => :drop(link(from, to))
    (:status, []) => :status
    else => fail BadLine { message: "expected: {command.usage}" }
  }
}

fn find_host(name: Str, names: [Text]) -> HostId {
  names.find(name) else fail BadLine { message: "no host is named \"{name}\"" }
}

fn link(from: HostId, to: HostId) -> Link {
  if from == to { fail BadLine { message: "a link joins two different hosts" } }
  Link { from, to }
}

pub fn line_for(action: Action, names: [Text]) -> Text {
  match action {
    :on(ids) => "on {ids.map(id => names[id]).join(" ")}"
    :off(ids) => "off {ids.map(id => names[id]).join(" ")}"
    :retire(ids) => "retire {ids.map(id => names[id]).join(" ")}"
    :post(id, text) => "post {names[id]} {text}"
    :read(id) => "read {names[id]}"
    :hold(held) => "hold {names[held.from]} {names[held.to]}"
    :release(held) => "release {names[held.from]} {names[held.to]}"
    :drop(held) => "drop {names[held.from]} {names[held.to]}"
    :status => "status"
  }
}
