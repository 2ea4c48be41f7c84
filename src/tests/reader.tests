// Plays rough runs to a reader, who has only the explanations to go by. Each sentence has to be
// true when it's said, and after each action the reader has to know how things really stand.
import ../cluster { Cluster }
import ../host { Host, Phase }
import ../packet { Link }
import ../record { HostId, Record }
import ../simulation { Action, Simulation }
import ./helpers { host_names }
import ./rough_runs { Mishaps, Runs, for_each_run }

// A line with its particulars taken out. `bo copies 2 missing posts from cy.` has the form
// `H copies N missing post from H`. Punctuation and plurals are left to the tests of whole stories.
data Sentence { form: Text, groups: List<List<HostId>>, number: Int }

// The hosts that it names first, and the first of those.
fn Sentence.subjects(self) -> List<HostId> { @groups.first() else [] }
fn Sentence.subject(self) -> HostId { @subjects().first() else 0 }

fn take_apart(line: Str) -> Sentence {
  var form = List<Text>(), groups = List<List<HostId>>(), number = 0
  for token in without_asides(line).words() {
    word = token.trim_chars(punctuation)
    if word.is_empty() { continue }
    if host_names.find(word) is some(id) {
      if form.last_items(2).join(" ") == "H and" { _ = form.pop() }
      if form.last() != "H" {
        form.push("H")
        groups.push([])
      }

      groups[groups.size - 1].push(id)
    } else if word.to_int() is some(value) {
      form.push("N")
      number = value
    } else {
      form.push(if word is "posts" | "waits" | "records" { word.trim_suffix("s") } else { word })
    }
  }

  Sentence { form: form.join(" "), groups, number }
}

fn without_asides(line: Str) -> Text {
  line.split('(').map(part => part.split(')').last() else "").join("")
}

const punctuation = ascii_set(",.:\"[]")

// What the reader has been told of one host.
data Belief {
  phase: Phase = :available,
  post_count: Int = 0,       // Only kept up while the host is returning.
  pending: List<Text> = [],  // The posts that it took in this run and hasn't acknowledged.
  told_pending: Int = 0,     // How many posts its latest wait counted.
  running: List<HostId>,
  awaited: List<HostId> = [],
  awaited_off: List<HostId> = [],
  awaited_retired: List<HostId> = [],
  not_ruled_out: List<HostId> = [],  // The retired hosts that its wait is blamed on.
  open_at: List<HostId> = [],        // Where its wait says that the board is open.
}

type Reader {
  beliefs: List<Belief>,
  is_open: Bool = true,
  acknowledged: List<(HostId, Text)> = [],
  retired: Set<HostId> = Set(),
  lost: List<(HostId, Text)> = [],
  last_down: List<HostId> = [],  // The available hosts that the latest `off` took down.
  reopener: HostId = 0,
  reopened_with: Int = 0,  // How many posts it held at that moment.
  forms_read: Set<Text> = Set(),
}

fn Reader.new(host_count: Size) -> Reader {
  Reader {
    beliefs: List.filled(host_count, Belief { running: List.filled_by(host_count, id => id) }),
  }
}

fn Reader.knows_an_available_host(self) -> Bool { @beliefs.any(each => each.phase is :available) }

fn texts(record: Record) -> List<Text> {
  record.entries.flat_map(entry => entry.posts.map(post => post.text))
}

fn listed(host: Host) -> List<HostId> {
  var hosts = List<HostId>()
  for id, entry in host.record.entries {
    if entry.joined > entry.mourned { hosts.push(id) }
  }

  hosts
}

// `before` has the hosts as they were before the action, and `after` is how it ended.
fn Reader.read_line(edit self, line: Str, before: [Host], after: Simulation) {
  sentence = take_apart(line)
  @forms_read.add(sentence.form)

  // Each of these returns whether the line is on its subject.
  hosts = after.cluster.hosts
  is_understood = @read_departure(sentence, before)
    or @read_return(sentence, before, after)
    or @read_restart_reason(sentence, before, hosts)
    or @read_post(sentence, hosts)
    or @read_wait(line)
    or @read_reply(sentence, after.held)
    or @read_state(sentence, line, hosts)
  if not is_understood { panic("the reader doesn't understand: {line}") }
}

fn Reader.read_departure(edit self, sentence: Sentence, before: [Host]) -> Bool {
  id = sentence.subject()
  phase = @beliefs[id].phase
  match sentence.form {
    "H goes off" | "H goes off leaving N post unacknowledged" => {
      expect phase is not :off and sentence.number == @beliefs[id].pending.size
      @beliefs[id] = Belief { phase: :off, running: [] }
    }
    "No host is available so the board is closed" => {
      expect @is_open and not @knows_an_available_host()
      @is_open = false
      @last_down = before.filter(host => host.phase is :available).map(host => host.id)
    }
    "H is retired" => {
      expect phase is :off and not @retired.has(id)
      @retired.add(id)
    }
    else => return false
  }

  true
}

fn Reader.read_return(edit self, sentence: Sentence, before: [Host], after: Simulation) -> Bool {
  Sentence { form, groups, number } = sentence
  id = sentence.subject()
  phase = @beliefs[id].phase
  match form {
    "H is back with N post Its record lists H" => {
      expect not @retired.has(id)
      expect phase is :off and number == texts(before[id].record).size
      expect groups[1] == listed(before[id])
      @beliefs[id] = Belief { phase: :returning, post_count: number, running: [] }
    }
    "H copies N missing post from H" => {
      expect phase is :returning and number > 0 and groups[1] != [id]
      expect not @retired.has(groups[1][0])
      expect not after.held.has(Link { from: groups[1][0], to: id })
      expect texts(after.cluster.hosts[groups[1][0]].record).size >= number
      @beliefs[id].post_count += number
    }
    "H reopens the board with N post" | "H is available again with N post" => {
      expect phase is :returning and number == @beliefs[id].post_count
      expect form.contains("reopens") == not @is_open
      @beliefs[id] = Belief { phase: :available, running: [] }
      if not @is_open { (@reopener, @reopened_with) = (id, number) }
      @is_open = true
    }
    else => return false
  }

  true
}

fn Reader.read_restart_reason(self, sentence: Sentence, before: [Host], hosts: [Host]) -> Bool {
  Sentence { form, groups, .. } = sentence
  subjects = sentence.subjects()
  match form {
    "Only H could have failed last" => expect subjects.size == 1 and subjects == @last_down
    "Only H could have failed last and their copies are now combined" => {
      expect subjects.size > 1 and @last_down.all(last => subjects.has(last))
      @expect_copied(subjects, before, hosts)
    }
    "Only H could have failed last and H lacks only unacknowledged post from H" => {
      expect @last_down.all(last => subjects.has(last)) and groups[1] == [@reopener]
      @expect_copied(subjects.filter(other => not groups[2].has(other)), before, hosts)
      for other in groups[2] {
        expect subjects.has(other) and posts_among([@reopener, other], hosts).size > @reopened_with
      }

      expect @surviving().all(((_, text)) => texts(hosts[@reopener].record).has(text))
    }
    "The record can't rule out H now retired so every remaining host has answered" => {
      expect subjects.all(each => @retired.has(each)) and @surviving().size <= @reopened_with
    }
    "The record show that H went down earlier" => {
      expect not @last_down.any(last => subjects.has(last))
    }
    else => return false
  }

  true
}

fn Reader.read_post(edit self, sentence: Sentence, hosts: [Host]) -> Bool {
  id = sentence.subject()
  text = "{sentence.number}"
  match sentence.form {
    "H acknowledges N stored at H" => {
      holders = sentence.groups[1]
      expect @beliefs[id].phase is :available and holders.has(id)

      // It counts only copies that still exist, and leaves out no available host.
      for holder in holders {
        expect not @retired.has(holder) and texts(hosts[holder].record).has(text)
      }

      for other, belief in @beliefs { expect belief.phase is not :available or holders.has(other) }

      expect @beliefs[id].pending.first() == text
      @beliefs[id].pending.remove(0)
      @acknowledged.push((id, text))
    }
    "Lost H N" => @lost.push((id, text))
    "N H N" => expect hosts[id].record.entries[id].posts.any(post => post.text == text)
    "There are no post" => {}
    else => return false
  }

  true
}

// A wait's first sentence names the hosts. A returning host's may go on with up to two remarks.
fn Reader.read_wait(edit self, line: Str) -> Bool {
  var sentences = line.split_text(". ").map(part => take_apart(part))
  Sentence { form, groups, number } = sentences.remove(0)
  phase: Phase = match form {
    "H wait for H which might hold newer post" => :returning
    "H wait for H to store a post or to be reported down"
      | "H wait for H to store the first of N post or to be reported down" => :available
    else => return false
  }

  not_ruled_out = take_remark(edit sentences, "The record can't rule out H now retired")
  open_at = take_remark(
    edit sentences,
    "The board is open at H so the wait ends when the delayed messages arrive",
  )
  expect sentences.is_empty()
  expect phase is :returning or (not_ruled_out.is_empty() and open_at.is_empty())
  expect form.contains("first of") == (number > 1)

  for id in groups[0] {
    edit belief = @beliefs[id]
    expect belief.phase == phase
    belief.awaited = groups[1]
    belief.awaited_off = groups[1].filter(other => line.contains("{host_names[other]} (off)"))
    belief.awaited_retired =
      groups[1].filter(other => line.contains("{host_names[other]} (retired, notice delayed)"))
    belief.not_ruled_out = not_ruled_out
    belief.open_at = open_at
    if phase is :available { belief.told_pending = max(number, 1) }
  }

  true
}

// If the next sentence has this form, removes it and returns the hosts that it names.
fn take_remark(edit sentences: List<Sentence>, form: Str) -> List<HostId> {
  if sentences.first()?.form == form { sentences.remove(0).subjects() } else { [] }
}

// The lines that answer a drop, or an action that's refused or needless.
fn Reader.read_reply(self, sentence: Sentence, held: Set<Link>) -> Bool {
  id = sentence.subject()
  phase = @beliefs[id].phase
  match sentence.form {
    "H is already on" => expect phase is not :off
    "H is already off" | "Refused H is off" => expect phase is :off and not @retired.has(id)
    "H is already retired" | "Refused H is retired" => expect @retired.has(id)
    "Refused H isn't available yet" => expect phase is :returning
    "Refused no host would be left" => {}
    "Messages on their way from H to H are dropped" | "Refused the link from H to H isn't held" => {
      link = Link { from: id, to: sentence.groups[1][0] }
      expect held.has(link) == sentence.form.ends_with("dropped")
    }
    else => return false
  }

  true
}

// The lines of a status, and the news of a record.
fn Reader.read_state(edit self, sentence: Sentence, line: Str, hosts: [Host]) -> Bool {
  Sentence { form, groups, number } = sentence
  id = sentence.subject()
  match form {
    "The board is open and has acknowledged N post"
        | "The board is closed and has acknowledged N post" => {
      expect form.contains("open") == @is_open and number == @acknowledged.size
      expect line.ends_with(" ({@lost.size} lost).") == not @lost.is_empty()
    }
    "H retired" => expect @retired.has(id)
    _ if form == "H {@beliefs[id].phase} N post record lists H" => {
      expect not @retired.has(id)
      expect number == texts(hosts[id].record).size and groups[1] == listed(hosts[id])
    }
    "H record who is running H" => for subject in groups[0] {
      expect hosts[subject].phase is :available
      @beliefs[subject].running = groups[1]
    }
    else => return false
  }

  true
}

fn Reader.surviving(self) -> List<(HostId, Text)> {
  @acknowledged.filter(post => not @lost.has(post))
}

fn posts_among(ids: [HostId], hosts: [Host]) -> Set<Text> {
  Set.of(ids.flat_map(id => texts(hosts[id].record)))
}

// The board reopened with every post that these hosts held.
fn Reader.expect_copied(self, ids: [HostId], before: [Host], after: [Host]) {
  held = posts_among(ids, before)
  expect held.size <= @reopened_with and posts_among([@reopener], after).has_all(held)
}

fn Reader.expect_to_know(edit self, cluster: Cluster) {
  expect @is_open == cluster.hosts.any(host => host.phase is :available)
  expect @acknowledged == cluster.receipts.map(receipt => (receipt.host, receipt.text))
  expect @retired == Set.of(cluster.hosts.filter(host => host.is_retired).map(host => host.id))
  available = cluster.hosts.filter(host => host.phase is :available).map(host => host.id)
  for id, host in cluster.hosts {
    edit belief = @beliefs[id]
    expect belief.phase == host.phase
    if host.phase is :returning { expect belief.post_count == texts(host.record).size }
    if host.phase is :available { expect belief.running == listed(host) }

    if host.phase is :returning or not belief.pending.is_empty() {
      expect not belief.awaited.is_empty() and belief.awaited == host.awaited()
      expect belief.told_pending == belief.pending.size
      expect belief.awaited_off == belief.awaited.filter(
        other => cluster.hosts[other].phase is :off and not @retired.has(other)
      )
      expect belief.awaited_retired == belief.awaited.filter(other => @retired.has(other))
      expect belief.not_ruled_out == listed(host).filter(other => host.record.retired.has(other))

      // While the board is open, a returning host's wait mentions an available host. It lists them
      // all if it waits for none of them, and no other wait lists any.
      is_pointed_away =
        host.phase is :returning and not belief.awaited.any(other => available.has(other))
      expect belief.open_at == if is_pointed_away { available } else { [] }
    } else {
      belief.awaited = []
    }
  }
}

// What has to be said, whether or not the reader could have worked it out.
fn expect_full_answer(action: Action, story: Str, before: [Host]) {
  sentences = story.lines().map(line => take_apart(line))
  match action {
    :read(id) | :post(id, _) if before[id].phase is not :available => {
      expect story.starts_with("  Refused: {host_names[id]} ")
    }
    // A post that's taken is answered at once, by its own acknowledgment or by its host's wait.
    :post(id, text) => expect story.contains("  {host_names[id]} acknowledges \"{text}\"")
      or sentences.any(each => each.form.starts_with("H wait") and each.groups[0].has(id))
    :read(id) => {
      shown = sentences.filter(each => each.form == "N H N").map(each => "{each.number}")
      expect shown == before[id].record.board().map(((_, post)) => post.text)
      expect story.contains("There are no posts") == shown.is_empty()
    }
    :on(ids) => {
      expect story.count(" is back ") + story.count(" is already on") + story.count(" is retired")
        == ids.size
    }
    :off(ids) => expect story.count(" goes off") + story.count(" is already ") == ids.size
    :retire(ids) => {
      is_refused = before.all(host => host.is_retired or ids.has(host.id))
      expect story.starts_with("  Refused: no host") == is_refused
      expect story.count(" is retired") + story.count(" is already retired")
        == if is_refused { 0 } else { ids.size }
    }
    :status => {
      expect story.count("  The board is ") == 1
      for id in 0..before.size { expect story.count("  {host_names[id]}: ") == 1 }
    }
    :drop(link) => expect sentences[0].groups == [[link.from], [link.to]]
    :hold(_) | :release(_) => {}
  }

  // A restart is explained by putting each host either among the last or before them, unless the
  // records can't rule out a retired one.
  if sentences.find_where(each => each.form.contains("reopens")) is some(at) {
    reasons = sentences[at + 1..].filter(
      each => each.form.contains("failed last") or each.form.contains("earlier")
    )
    expect reasons.flat_map(each => each.groups[0]).sorted()
      == if sentences[at + 1].form.ends_with("answered") { [] } else { before.map(host => host.id) }
  }
}

fn Reader.follow(edit self, edit simulation: Simulation, action: Action, max_deliveries: Size?) {
  before = simulation.cluster.hosts
  story = simulation.play(action, max_deliveries)

  if action is :post(id, text) and @beliefs[id].phase is :available {
    @beliefs[id].pending.push(text)
  }

  // These actions explain every wait, even one that hasn't changed.
  if action is :on(_) | :off(_) | :retire(_) | :status {
    for edit belief in @beliefs { belief.awaited = [] }
  }

  surviving = @surviving()
  told_count = @lost.size
  for line in story.lines() { @read_line(line, before, simulation) }

  // Just the posts that this action left on no remaining disk are reported, as they were
  // acknowledged.
  kept = posts_among(before.map(host => host.id).filter(id => not @retired.has(id)), before)
  expect @lost[told_count..] == surviving.filter(((_, text)) => not kept.has(text))
  @expect_to_know(simulation.cluster)
  expect_full_answer(action, story, before)
}

test "every explanation is true, and together they tell how things stand" {
  (mishaps, form_count) = each((Mishaps.neither, 27), (Mishaps.retirements, 36), (Mishaps.both, 38))
  var forms_read = Set<Text>()
  for_each_run(Runs { count: 400, fewest_hosts: 1, mishaps }, (edit run) => {
    var reader = Reader(run.host_count())
    for step in 0..80 {
      action = run.any_action(step)
      max_deliveries = run.any_max_deliveries()
      reader.follow(edit run.simulation, action, max_deliveries)
    }

    forms_read.add_all(reader.forms_read)
  })

  // The runs led to a line of the status for each phase, and to every form of sentence but the one
  // that the next test is for.
  expect forms_read.size == form_count
}

// With one packet for each action, the reader sees every disk just as it was when a line was said.
test "every explanation is true when hosts post and go off in the middle of a return" {
  var left_out_count = 0
  for_each_run(Runs { count: 200, most_hosts: 4, mishaps: :neither }, (edit run) => {
    var reader = Reader(run.host_count())
    for step in 0..200 {
      action = run.interrupting_action(step)
      reader.follow(edit run.simulation, action, 1)
    }

    if reader.forms_read.any(form => form.contains("lacks")) { left_out_count += 1 }
  })

  // The runs would show little if no restart left out a post.
  expect left_out_count > 10
}
