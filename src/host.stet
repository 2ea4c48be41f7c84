// The rules that each host follows. A host has no clock, and knows only its own disk and what it
// has been sent.
//
// Hosts send each other their records whenever those change. A post is acknowledged once every host
// that the record lists has stored it. In the same way, a returning host becomes available once
// every listed host has stored that it joined. That one rule covers both rejoining an open board
// and reopening a closed one, since the host that went down last is always among those listed.
//
// A retired host can't answer, and only its record might show who rejoined and outlived it. So a
// returning host that lists one asks every remaining host instead.
import ./progress
import ./record { HostId, Record, Run, Update }
import ./rest
import ./safety

pub type Phase = off | returning | available

// The only message that hosts send.
pub data Report {
  from: HostId,
  run: Run,
  is_available: Bool,
  updates: List<Update>,
  retired: List<HostId>,
}

// What a host has heard of another since it was last switched on.
pub data Peer {
  heard_run: Run = 0,              // The peer's latest run that sent a report.
  combined_run: Run = 0,           // The latest whose report was combined with this host's record.
  available_run: Run = 0,          // The latest that said, in such a report, that it was available.
  noticed_run: Run = 0,            // The latest that a crash notice named.
  posts_held: List<Size>,          // How many of each host's posts the peer is known to have.
  has_confirmed: Bool = false,     // It has stored that this run joined, and sent all its posts.
  has_fresh_answer: Bool = false,  // It confirmed knowing of every retirement that this host does.
  is_owed_report: Bool = false,
}

fn Peer.is_back(self) -> Bool { @combined_run > @noticed_run }

fn Peer.is_available(self) -> Bool { @available_run > @noticed_run }

pub type Host {
  pub readonly id: HostId,
  pub readonly is_retired: Bool = false,  // It stays off for good, whether or not others know.

  // These are on disk. Each method stores its change before anything is sent.
  pub readonly run: Run,
  pub readonly record: Record,

  // These are lost when the host goes off.
  pub readonly phase: Phase,
  pub readonly peers: List<Peer>,          // By id. Its own is never used.
  pub readonly next_to_acknowledge: Size,  // A position among the posts that were written here.
}
  claim @peers.size == @record.entries.size
  claim every peer in @peers { peer.posts_held.size == @peers.size }

// A host of a new board, on which everyone starts out available.
pub fn Host.new(id: HostId, host_count: Size) -> Host {
  founder = Peer { heard_run: 1, posts_held: List.filled(host_count, 0) }
  Host {
    id,
    run: 1,
    record: Record(host_count),
    phase: :available,
    peers: List.filled(host_count, founder),
    next_to_acknowledge: 0,
  }
}

pub fn Host.switch_off(edit self) { @phase = :off }

pub fn Host.switch_on(edit self) {
  require @phase is :off and not @is_retired

  stranger = Peer { posts_held: List.filled(@peers.size, 0), is_owed_report: true }
  @run += 1
  @phase = :returning
  @peers = List.filled(@peers.size, stranger)

  // Whoever was waiting for an answer in the last run saw the host go down.
  @next_to_acknowledge = @record.entries[@id].posts.size
}

pub fn Host.retire(edit self) {
  require @phase is :off

  @is_retired = true
}

// Stores a post, which is acknowledged later.
pub fn Host.take_post(edit self, text: Str) {
  require @phase is :available

  @record.add_post(@id, text)
  @owe_reports()
}

pub fn Host.receive_crash_notice(edit self, crashed: HostId, run: Run) {
  @peers[crashed].noticed_run = max(@peers[crashed].noticed_run, run)
}

// A new report says all that the dropped ones did.
pub fn Host.receive_drop_notice(edit self, other: HostId) { @peers[other].is_owed_report = true }

// The news may come in a notice or in a report.
pub fn Host.hear_of_retirements(edit self, retired: [HostId]) {
  claim safety.has_all(@record.retired, retired)
    and safety.has_all(@record.retired, old @record.retired)
  claim every other in @record.retired { (old @record.retired).has(other) or retired.has(other) }
  claim @peers.size == old @peers.size
  claim if safety.has_all(old @record.retired, retired) {
    self == old self
  } else {
    every other, peer in @peers {
      peer == Peer {
        ..(old @peers)[other],
        has_fresh_answer: false,
        is_owed_report: (old @peers)[other].is_owed_report or peer.heard_run > peer.noticed_run,
      }
    }
  }

  if retired.all(other => @record.knows_retired(other)) { return }
  @record.note_retirements(retired)
  @owe_reports()

  // A peer may have been sent more posts after it answered, by a host that can no longer be asked.
  // Nothing arrives from a retired host, so an answer that knows of the retirement has all of
  // those.
  for edit peer in @peers { peer.has_fresh_answer = false }
}

pub fn Host.receive_report(edit self, report: Report) {
  claim if report.updates.size == @peers.size { progress.has_learned(old self, self, report) }
  claim @record.entries.size == old @record.entries.size
  claim if report.updates.size == @peers.size { safety.has_received(old self, self, report) }
  claim @record == old @record or every host, entry in @record.entries {
    host < report.updates.size
      and entry.is_combination((old @record.entries)[host], report.updates[host])
  }

  @note_sender(report)

  // A first report leaves out the posts, as its sender can't yet know which are needed.
  if @record.can_combine(report.updates) { @combine(report) }
}

fn Host.note_sender(edit self, report: Report) {
  claim report.from < @peers.size and @peers.size == old @peers.size
  claim every other, peer in @peers { other == report.from or peer == (old @peers)[other] }

  edit peer = @peers[report.from]
  if report.run > peer.heard_run {
    peer.heard_run = report.run
    peer.is_owed_report = true
  }

  raise_counts(edit peer.posts_held, report.updates)
}

fn raise_counts(edit counts: [Size], updates: [Update]) {
  claim counts.size <= updates.size
  claim every host, count in counts {
    count == max((old counts)[host], updates[host].skipped + updates[host].posts.size)
  }

  for host in 0..counts.size { counts[host] = max(counts[host], updates[host].post_count()) }
}

fn Host.combine(edit self, report: Report) {
  claim if not progress.has_record_of(old self, self) {
    every peer in @peers { peer.is_owed_report or peer.heard_run <= peer.noticed_run }
  }

  if @record.is_behind(report.updates) { @owe_reports() }
  @record.combine(report.updates)
  @hear_of_retirements(report.retired)

  edit peer = @peers[report.from]
  peer.combined_run = max(peer.combined_run, report.run)
  if report.is_available { peer.available_run = max(peer.available_run, report.run) }
  if report.updates[@id].joined == @run {
    peer.has_confirmed = true
    if @record.retired.all(other => report.retired.has(other)) { peer.has_fresh_answer = true }
  }
}

// Hosts that are off are left out, since they send a report of their own when they return.
fn Host.owe_reports(edit self) {
  claim @peers.size == old @peers.size
  claim every other, peer in @peers {
    peer == Peer { ..(old @peers)[other], is_owed_report: peer.is_owed_report }
  }

  claim every other, peer in @peers {
    peer.is_owed_report == ((old @peers)[other].is_owed_report or peer.heard_run > peer.noticed_run)
  }

  for edit peer in @peers {
    if peer.heard_run > peer.noticed_run { peer.is_owed_report = true }
  }
}

// What a host does of its own accord. Each has a rule that says when, and a method that does it.
pub type Duty = join | become_available | mourn(HostId) | acknowledge | report_to(HostId)

pub fn Host.next_duty(self) -> Duty? {
  claim if result is none { rest.is_idle(self) }

  // A host doesn't join, and so add to the hosts that are waited for, on news that it knows is old.
  claim if result == :join { rest.has_reason_to_join(self) }

  if @phase is :off { return none }
  if @should_join() { return :join }
  if @may_become_available() { return :become_available }
  for other in 0..@peers.size {
    invariant @phase is not :available or every x in 0..other { not rest.has_outlived(self, x) }

    if @should_mourn(other) { return :mourn(other) }
  }

  if @may_acknowledge() { return :acknowledge }
  for other, peer in @peers {
    if other != @id and peer.is_owed_report { return :report_to(other) }
  }

  none
}

pub fn Host.has_joined(self) -> Bool { @record.entries[@id].joined == @run }

// Whether the host is one of the others that this one's record lists.
pub fn Host.depends_on(self, other: HostId) -> Bool { other != @id and @record.lists(other) }

// A retired host stays listed until an available host outlives it.
pub fn Host.must_ask_everyone(self) -> Bool {
  claim result == safety.lists_retired(self)

  @record.retired.any(other => @record.lists(other))
}

// Whether the host is one of the others that, as far as this one knows, aren't retired.
fn Host.can_ask(self, other: HostId) -> Bool { other != @id and not @record.knows_retired(other) }

// Joining at once would be just as safe. But a host that has joined could have failed last, so a
// short visit during an outage would give everyone one more host to wait for.
fn Host.should_join(self) -> Bool {
  claim result
    == (@phase is :returning and safety.joined(self, @id) != @run and rest.has_reason_to_join(self))

  if @phase is not :returning or @has_joined() { return false }
  prove every other in 0..@peers.size {
    @record.retired.has(other) == safety.knows_retired(self, other)
  }

  if any other, peer in @peers { peer.is_available() and not @record.knows_retired(other) } {
    return true
  }

  if @must_ask_everyone() {
    return every other, peer in @peers { not @can_ask(other) or peer.is_back() }
  }

  @record.lists(@id) and every other, peer in @peers { not @depends_on(other) or peer.is_back() }
}

pub fn Host.join(edit self) {
  @record.join(@id, @run)
  @owe_reports()
}

pub fn Host.needs_answer(self, other: HostId) -> Bool {
  if @must_ask_everyone() {
    return @can_ask(other) and not @peers[other].has_fresh_answer
  }

  @depends_on(other) and not @peers[other].has_confirmed
}

pub fn Host.may_become_available(self) -> Bool {
  if @phase is not :returning or not @has_joined() { return false }
  every other in 0..@peers.size { not @needs_answer(other) }
}

pub fn Host.become_available(edit self) {
  proved require @may_become_available()

  @phase = :available
  @owe_reports()
}

// Only an available host may rule another out, as only it is sure to hold all that the other did.
pub fn Host.should_mourn(self, other: HostId) -> Bool {
  claim result == (@phase is :available and rest.has_outlived(self, other))

  @phase is :available and @run_to_mourn(other) > @record.entries[other].mourned
}

// The other host's latest run that this one knows has ended. News of a retirement can come from
// another host, ahead of the crash notice.
fn Host.run_to_mourn(self, other: HostId) -> Run {
  noticed = @peers[other].noticed_run
  if @record.knows_retired(other) { max(noticed, @record.entries[other].joined) } else { noticed }
}

pub fn Host.mourn(edit self, other: HostId) {
  proved require @should_mourn(other)

  @record.mourn(other, @run_to_mourn(other))
  @owe_reports()
}

pub fn Host.unacknowledged_count(self) -> Size {
  @record.entries[@id].posts.size - @next_to_acknowledge
}

fn Host.is_holding_up_post(self, other: HostId) -> Bool {
  @depends_on(other) and @peers[other].posts_held[@id] <= @next_to_acknowledge
}

pub fn Host.may_acknowledge(self) -> Bool {
  if @phase is not :available or @unacknowledged_count() == 0 { return false }
  every other in 0..@peers.size { not @is_holding_up_post(other) }
}

// A promise to an author, that a post which was written at this host is safe.
pub data Receipt { host: HostId, position: Size, text: Text }

pub fn Host.acknowledge(edit self) -> Receipt {
  proved require @may_acknowledge()

  position = @next_to_acknowledge
  @next_to_acknowledge += 1
  Receipt { host: @id, position, text: @record.entries[@id].posts[position].text }
}

pub fn Host.report_to(edit self, other: HostId) -> Report {
  claim result.run == @run and result.is_available == (@phase is :available)
  claim if @peers[other].heard_run > 0 {
    every host, update in result.updates {
      host < @peers[other].posts_held.size and update.skipped <= @peers[other].posts_held[host]
    }
  }

  @peers[other].is_owed_report = false
  updates = if @peers[other].heard_run > 0 {
    @record.updates(@peers[other].posts_held)
  } else {
    @record.updates(@record.entries.map(entry => entry.posts.size))
  }

  Report {
    from: @id,
    run: @run,
    is_available: @phase is :available,
    updates,
    retired: @record.retired,
  }
}

// The hosts that this one is waiting for, to become available or to acknowledge its next post.
pub fn Host.awaited(self) -> List<HostId> {
  // A wait names only other hosts that the record hasn't ruled out, or if a returning host has to
  // ask everyone, that it doesn't know to be retired.
  claim every other in result {
    other < @record.entries.size
      and if @phase is :returning and @must_ask_everyone() {
        @can_ask(other)
      } else {
        @depends_on(other)
      }
  }

  // A returning host names someone for as long as it needs an answer, and names everyone who's
  // needed and isn't back.
  claim if @phase is :returning {
    every other in 0..@record.entries.size {
      if @needs_answer(other) {
        result.has(other) or (@peers[other].is_back() and not result.is_empty())
      }
    }
  }

  // It names a host that's back only if all that it needs are.
  claim if @phase is :returning and result.any(other => @peers[other].is_back()) {
    every other in 0..@peers.size { not @needs_answer(other) or @peers[other].is_back() }
  }

  claim if @phase is :returning {
    every other in result { @needs_answer(other) }
  }

  // A post that can't be acknowledged yet is waiting for someone.
  claim if @phase is :available and @peers.size == @record.entries.size {
    result.is_empty() == (@unacknowledged_count() == 0 or @may_acknowledge())
  }

  // It names just the listed hosts that aren't known to have stored that post.
  claim if @phase is :available and @unacknowledged_count() > 0 {
    every other in 0..@peers.size {
      result.has(other)
        == (@depends_on(other) and safety.own_posts_at(self, other) <= @next_to_acknowledge)
    }
  }

  match @phase {
    :off => []
    :available if @unacknowledged_count() == 0 => []
    :available => @record.hosts_where(other => @is_holding_up_post(other))
    :returning => {
      // Hosts that are back will confirm by themselves once the absent ones have returned.
      absent = @record.hosts_where(other => @needs_answer(other) and not @peers[other].is_back())
      if absent.is_empty() { @record.hosts_where(other => @needs_answer(other)) } else { absent }
    }
  }
}
