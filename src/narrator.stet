// Puts what the hosts do into words. It sees the whole cluster, which no host does, but who could
// have failed last, and who is waited for, come from each host's own record.
import printf
import ./cluster { Cluster, has_available_host }
import ./host { Host, Receipt }
import ./packet { Link }
import ./record { HostId }

pub type Narrator {
  names: List<Text>,
  story: Text = "",

  // What was last said of each host, so that it isn't repeated until it changes.
  told_records: List<Text?>,
  told_waits: List<Text?>,

  // The lost posts that the user has been told of.
  pub readonly told_lost: Set<Receipt> = Set(),

  // Whether the board is open, as far as the user has been told.
  pub readonly told_open: ProofOnly<Bool> = proof_only(true),
}

pub fn Narrator.new(names: [Text], cluster: Cluster) -> Narrator {
  var narrator = Narrator { names, told_records: [], told_waits: List.filled(names.size, none) }
  narrator.told_records = cluster.hosts.map(host => narrator.record_of(host))
  narrator
}

// Returns what has been said since the last call.
pub fn Narrator.take_story(edit self) -> Text { replace(edit @story, "") }

fn Narrator.say(edit self, line: Str) { @story.add("  {printf.replace_control_chars(line)}\n") }

fn in_words(items: [Text]) -> Text {
  last = items.last() else return "nobody"
  if items.size == 1 { last } else { "{items[..items.size - 1].join(", ")} and {last}" }
}

fn Narrator.list(self, hosts: [HostId]) -> Text { in_words(hosts.map(id => @names[id])) }

fn posts(count: Int) -> Text { count.with_noun("post", "posts") }

pub fn Narrator.went_off(edit self, host: Host) {
  pending = host.unacknowledged_count()
  loose_end = if pending > 0 { ", leaving {posts(pending)} unacknowledged" } else { "" }
  @say("{@names[host.id]} goes off{loose_end}.")
}

pub fn Narrator.closed(edit self) {
  proved require @told_open

  @say("No host is available, so the board is closed.")
  @told_open = proof_only(false)
}

pub fn Narrator.retired(edit self, id: HostId) { @say("{@names[id]} is retired.") }

pub fn Narrator.refused_to_retire_all(edit self) { @say("Refused: no host would be left.") }

pub fn Narrator.tell_losses(edit self, lost: [Receipt]) {
  claim every receipt: Receipt {
    @told_lost.has(receipt) == ((old @told_lost).has(receipt) or lost.has(receipt))
  }

  for receipt in lost {
    if @told_lost.has(receipt) { continue }
    @say("Lost: [{@names[receipt.host]}] {receipt.text}")
    @told_lost.add(receipt)
  }
}

pub fn Narrator.dropped(edit self, link: Link) {
  @say("Messages on their way from {@names[link.from]} to {@names[link.to]} are dropped.")
}

pub fn Narrator.refused_to_drop(edit self, link: Link) {
  @say("Refused: the link from {@names[link.from]} to {@names[link.to]} isn't held.")
}

pub fn Narrator.came_back(edit self, host: Host) {
  held = posts(host.record.post_count())
  @say("{@names[host.id]} is back with {held}. Its record lists {@list(host.record.listed())}.")
}

pub fn Narrator.copied(edit self, to: HostId, from: HostId, count: Size) {
  missing = count.with_noun("missing post", "missing posts")
  @say("{@names[to]} copies {missing} from {@names[from]}.")
}

pub fn Narrator.reopened(edit self, host: Host, cluster: Cluster) {
  proved require not @told_open and host.phase is :available

  @told_open = proof_only(true)
  @say("{@names[host.id]} reopens the board with {posts(host.record.post_count())}.")
  if @doubt_of(host) is some(doubt) {
    return @say("  {doubt}, so every remaining host has answered.")
  }

  group = host.record.listed()

  // A host can get more posts after it has sent its confirmation, and only its own disk shows that.
  ahead = group.filter(other => host.record.lacks_posts_of(cluster.hosts[other].record))
  copies = if not ahead.is_empty() {
    ", and {@names[host.id]} lacks only unacknowledged posts from {@list(ahead)}"
  } else if group.size > 1 {
    ", and their copies are now combined"
  } else {
    ""
  }

  @say("  Only {@list(group)} could have failed last{copies}.")

  outlived = host.record.hosts_where(other => not host.record.lists(other))
  if not outlived.is_empty() {
    @say("  The records show that {@list(outlived)} went down earlier.")
  }
}

// Why a returning host has to ask everyone, if it does. The caller ends the sentence.
fn Narrator.doubt_of(self, host: Host) -> Text? {
  if not host.must_ask_everyone() { return none }
  retired = host.record.listed().filter(other => host.record.knows_retired(other))
  "The records can't rule out {@list(retired)}, now retired"
}

pub fn Narrator.rejoined(edit self, host: Host) {
  proved require @told_open and host.phase is :available

  @say("{@names[host.id]} is available again, with {posts(host.record.post_count())}.")
}

pub fn Narrator.acknowledged(edit self, host: Host, text: Str, cluster: Cluster) {
  // The host's record can still list one that's retired, whose copy is gone.
  holders = host.record.listed().filter(other => not cluster.hosts[other].is_retired)
  @say("{@names[host.id]} acknowledges \"{text}\", stored at {@list(holders)}.")
}

pub fn Narrator.refused(edit self, host: Host) {
  proved require host.phase is not :available

  if host.is_retired { return @say("Refused: {@names[host.id]} is retired.") }
  state = if host.phase is :off { "is off" } else { "isn't available yet" }
  @say("Refused: {@names[host.id]} {state}.")
}

// For an `on`, `off` or `retire` that the host didn't need.
pub fn Narrator.already(edit self, host: Host) {
  state = if host.is_retired { "retired" } else if host.phase is :off { "off" } else { "on" }
  @say("{@names[host.id]} is already {state}.")
}

pub fn Narrator.show_board(edit self, host: Host) {
  proved require host.phase is :available

  board = host.record.board()
  if board.is_empty() { @say("There are no posts.") }
  for index, (origin, post) in board { @say("{index + 1}. [{@names[origin]}] {post.text}") }
}

pub fn Narrator.show_status(edit self, cluster: Cluster) {
  // It begins by saying that the board is open if a host is available, and that it's closed if not.
  claim Narrator.say called
  claim before Narrator.say(_, line) {
    Narrator.say called
      or line.starts_with(
        if has_available_host(cluster.hosts) { "The board is open" } else { "The board is closed" }
      )
  }

  state = if cluster.is_open() { "open" } else { "closed" }
  lost = if cluster.lost.is_empty() { "" } else { " ({cluster.lost.size.with_commas()} lost)" }
  @say("The board is {state}, and has acknowledged {posts(cluster.receipts.size)}{lost}.")
  for host in cluster.hosts { @say("{@names[host.id]}: {@status_of(host)}.") }
}

fn Narrator.status_of(self, host: Host) -> Text {
  if host.is_retired { return "retired" }
  "{host.phase}, {posts(host.record.post_count())}, record lists {@list(host.record.listed())}"
}

// Says nothing itself, but has the next `explain` tell the host's wait even if it hasn't changed.
pub fn Narrator.forget_told_wait(edit self, id: HostId) { @told_waits[id] = none }

// Tells of the records and waits that have changed, or with `repeats_waits`, of every wait.
pub fn Narrator.explain(edit self, cluster: Cluster, repeats_waits: Bool) {
  records = cluster.hosts.map(host => @record_of(host))
  for news, hosts in changes(@told_records, records) {
    @say("{@list(hosts)} {if hosts.size == 1 { "records" } else { "record" }} {news}")
  }

  waits = cluster.hosts.map(host => @wait_of(host, cluster))
  if repeats_waits { @told_waits = List.filled(waits.size, none) }
  for news, hosts in changes(@told_waits, waits) {
    @say("{@list(hosts)} {if hosts.size == 1 { "waits" } else { "wait" }} {news}")
  }

  @told_records = records
  @told_waits = waits
}

// Each new thing that there is to say, with the hosts that it's about.
fn changes(told: [Text?], current: [Text?]) -> Map<Text, List<HostId>> {
  var hosts_by_news = Map<Text, List<HostId>>()
  for id, news in current {
    if news is some(words) and news != told[id] { hosts_by_news.get_or_insert(words, []).push(id) }
  }

  hosts_by_news
}

fn Narrator.record_of(self, host: Host) -> Text? {
  if host.phase is not :available { return none }
  "who is running: {@list(host.record.listed())}."
}

fn Narrator.wait_of(self, host: Host, cluster: Cluster) -> Text? {
  awaited = host.awaited()
  if awaited.is_empty() { return none }

  named = in_words(awaited.map(id => "{@names[id]} ({why_awaited(cluster.hosts[id])})"))
  if host.phase is :available {
    pending = host.unacknowledged_count()
    oldest = if pending == 1 { "a post" } else { "the first of {posts(pending)}" }
    return "for {named} to store {oldest}, or to be reported down."
  }

  var wait = "for {named}, which might hold newer posts."
  if @doubt_of(host) is some(doubt) { wait.add(" {doubt}.") }
  if @way_in(awaited, cluster) is some(way) { wait.add(" {way}.") }
  wait
}

// A returning host that hasn't heard from the open board may name only hosts that can't let it in.
// This then says where the board is open. The caller ends the sentence.
fn Narrator.way_in(self, awaited: [HostId], cluster: Cluster) -> Text? {
  available =
    cluster.hosts.filter_map(host => if host.phase is :available { host.id } else { none })
  if available.is_empty() or awaited.any(id => available.has(id)) { return none }
  "The board is open at {@list(available)}, so the wait ends when the delayed messages arrive"
}

fn why_awaited(host: Host) -> Text {
  if host.is_retired { return "retired, notice delayed" }
  if host.phase is :off { "off" } else { "on, but delayed" }
}
