// All the hosts, and the network between them. Each method is one step, and the caller chooses
// which comes next, so a packet can be delayed for any time and a host can go off at any moment.
import ./copies
import ./host { Duty, Host, Receipt, Report }
import ./progress { gets_notice, notices_flow, reports_flow }
import ./record { HostId, Run }
import ./rest
import ./safety { Fact, History, Survivor }

// A notice comes from the network, and says that a run of the packet's `from` has ended, or that
// the host is gone for good.
pub type Body = report(Report) | crash_notice(Run) | retirement_notice

pub data Packet { from: HostId, to: HostId, body: Body }

pub type Cluster {
  pub readonly hosts: List<Host>,
  pub readonly in_flight: List<Packet>,
  pub readonly receipts: List<Receipt>,  // One for each acknowledged post. No host reads these.
  // Those whose posts no remaining host holds, in the same order.
  pub readonly lost: List<Receipt>,
  history: ProofOnly<History>,
  survivor: ProofOnly<Survivor>,
}
  // Every available host holds every acknowledged post that isn't lost, word for word.
  claim every host in @hosts {
    if host.phase is :available {
      every receipt in @receipts { holds(host, receipt) or @lost.has(receipt) }
    }
  }

  // An acknowledgment is never taken back.
  claim every method { (old @receipts).is_prefix_of(@receipts) }

  // Every host that's on is told of every crash, unless `discard` drops the notice.
  claim every method except [discard] {
    if notices_flow(old @hosts, old @in_flight) { notices_flow(@hosts, @in_flight) }
  }

  // In the same way, each is sent all that it needs to know of the others that are on.
  claim every method except [discard] {
    if reports_flow(old @hosts, old @in_flight) { reports_flow(@hosts, @in_flight) }
  }

  // The rest are why no acknowledged post is lost.
  claim safety.is_safe(@hosts, @history)
  claim safety.is_survivor(@survivor, @hosts, @history.facts)
  claim every packet in @in_flight { is_genuine(packet, @hosts, @history.sent) }
  claim every receipt in @receipts { is_settled(receipt, @history.facts) }
  claim every receipt in @receipts {
    receipt.host < @hosts.size and holds(@hosts[receipt.host], receipt)
  }
  claim every host in @hosts { copies.has_true_copies(host, @hosts) }
  claim every report in @history.sent { copies.carries_true_copies(report, @hosts) }

spec fn holds(host: Host, receipt: Receipt) -> Bool {
  posts = copies.posts_from(host, receipt.host)
  receipt.position < posts.size and posts[receipt.position].text == receipt.text
}

spec fn is_genuine(packet: Packet, hosts: [Host], sent: [Report]) -> Bool {
  match packet.body {
    :report(report) => {
      sent.has(report)
        and report.from == packet.from
        and packet.from < hosts.size
        and report.run <= hosts[packet.from].run
    }
    :crash_notice(run) => packet.from < hosts.size and run <= safety.ended(hosts[packet.from])
    :retirement_notice => packet.from < hosts.size and hosts[packet.from].is_retired
  }
}

spec fn is_settled(receipt: Receipt, facts: [Fact]) -> Bool {
  any fact in facts { fact.host == receipt.host and fact.posts > receipt.position }
}

pub fn Cluster.new(host_count: Size) -> Cluster {
  require host_count > 0
  claim notices_flow(result.hosts, result.in_flight)
  claim reports_flow(result.hosts, result.in_flight)

  Cluster {
    hosts: List.filled_by(host_count, id => Host(id, host_count)),
    in_flight: [],
    receipts: [],
    lost: [],
    history: proof_only(History { sent: [], facts: [] }),
    survivor: proof_only(Survivor { host: 0, run: 1 }),
  }
}

pub spec fn has_available_host(hosts: [Host]) -> Bool {
  any host in hosts { host.phase is :available }
}

pub fn Cluster.is_open(self) -> Bool {
  claim result == has_available_host(@hosts)

  @hosts.any(host => host.phase is :available)
}

fn latest_ended_run(host: Host) -> Run {
  if host.phase is :off { host.run } else { host.run - 1 }
}

pub fn Cluster.switch_off(edit self, id: HostId) {
  claim safety.differ_only_at(old @hosts, @hosts, id) and @hosts[id].phase is :off

  @hosts[id].switch_off()
  spec hosts = @hosts
  for other in 0..@hosts.size {
    invariant @hosts == hosts and (old @in_flight).is_prefix_of(@in_flight)
    invariant every to in 0..other { gets_notice(@hosts[id], @hosts[to], @in_flight) }

    @send_crash_notice(id, other)
  }
}

// The host is told of the crashes and retirements that it missed, with the usual delays.
pub fn Cluster.switch_on(edit self, id: HostId) {
  claim safety.differ_only_at(old @hosts, @hosts, id) and @hosts[id].phase is :returning

  @hosts[id].switch_on()
  proof safety.one_host_changes(old @hosts, @hosts, @history, id)
  spec hosts = @hosts
  for other in 0..@hosts.size {
    invariant @hosts == hosts and (old @in_flight).is_prefix_of(@in_flight)
    invariant every from in 0..other { gets_notice(@hosts[from], @hosts[id], @in_flight) }

    @send_crash_notice(other, id)
    @send_retirement_notice(other, id)
  }
}

// Ends a host that's off, along with its disk and the reports that it still has on their way.
pub fn Cluster.retire(edit self, id: HostId) {
  @hosts[id].retire()
  @in_flight.retain(packet => packet.from != id or packet.body is not :report(_))
  @lost = @receipts.filter(receipt => not survives(receipt, @hosts))
  for other in 0..@hosts.size { @send_retirement_notice(id, other) }
}

fn survives(receipt: Receipt, hosts: [Host]) -> Bool {
  hosts.any(
    host => not host.is_retired and receipt.position < host.record.entries[receipt.host].posts.size
  )
}

fn Cluster.send_crash_notice(edit self, from: HostId, to: HostId) {
  run = latest_ended_run(@hosts[from])
  if run > 0 and from != to and @hosts[to].phase is not :off {
    @in_flight.push(Packet { from, to, body: :crash_notice(run) })
  }
}

fn Cluster.send_retirement_notice(edit self, from: HostId, to: HostId) {
  if @hosts[from].is_retired and @hosts[to].phase is not :off {
    @in_flight.push(Packet { from, to, body: :retirement_notice })
  }
}

pub fn Cluster.post(edit self, id: HostId, text: Str) {
  claim copies.posts_from(@hosts[id], id).last()?.text == text

  @hosts[id].take_post(text)
  proof safety.one_host_changes(old @hosts, @hosts, @history, id)
}

// A packet is lost if its host is off when it arrives.
pub fn Cluster.deliver(edit self, index: Size) {
  packet = @in_flight.swap_remove(index)
  if @hosts[packet.to].phase is :off { return }
  match packet.body {
    :report(report) => {
      @deliver_report(packet.to, report)
      proof progress.report_arrives(old @hosts, @hosts, @history, old @in_flight, packet.to, report)
      proof progress.report_is_spent(
        @hosts,
        old @in_flight,
        @in_flight,
        packet,
        (old @hosts)[packet.to],
        report,
      )
    }
    :crash_notice(run) => {
      @hosts[packet.to].receive_crash_notice(packet.from, run)
      proof safety.one_host_changes(old @hosts, @hosts, @history, packet.to)
      proof progress.notice_arrives(old @hosts, @hosts, old @in_flight, @in_flight, packet.to)
    }
    :retirement_notice => @hosts[packet.to].hear_of_retirements([packet.from])
  }
}

fn Cluster.deliver_report(edit self, id: HostId, report: Report) {
  proved require @history.sent.has(report)
  proved require report.from < @hosts.size and report.run <= @hosts[report.from].run
  claim safety.differ_only_at(old @hosts, @hosts, id) and @in_flight == old @in_flight
  claim safety.has_received((old @hosts)[id], @hosts[id], report)
  claim progress.has_learned((old @hosts)[id], @hosts[id], report)

  @hosts[id].receive_report(report)

  // The report's posts are true copies, so the host's still are, and it got none of its own.
  prove copies.has_true_copies(@hosts[id], old @hosts)
  prove copies.posts_from(@hosts[id], id) == copies.posts_from((old @hosts)[id], id)
  proof safety.report_arrives(old @hosts, @hosts, @history, id, report)
  proof progress.report_arrives(old @hosts, @hosts, @history, @in_flight, id, report)
}

// Drops a packet. That never loses a post, but a wait may not end unless a report replaces it.
pub fn Cluster.discard(edit self, index: Size) {
  claim if notices_flow(old @hosts, old @in_flight) and (old @in_flight)[index].body is :report(_) {
    notices_flow(@hosts, @in_flight)
  }

  claim if reports_flow(old @hosts, old @in_flight)
      and progress.is_replaced(old @in_flight, index, @hosts) {
    reports_flow(@hosts, @in_flight)
  }

  _ = @in_flight.swap_remove(index)
}

// Has a host do its next duty, if it has one, and returns what that was.
pub fn Cluster.work(edit self, id: HostId) -> Duty? {
  // Each acknowledgment leaves a receipt, and so is covered by the claims on the cluster.
  claim @receipts.size == old @receipts.size + if result == :acknowledge { 1 } else { 0 }

  // A post is acknowledged only once it's stored by every host that the record lists.
  claim if result == :acknowledge {
    @receipts.last() is some(receipt) and receipt.host == id and every other, host in @hosts {
      if safety.lists(@hosts[id], other) { holds(host, receipt) }
    }
  }

  // A host stops only when it has nothing left to do.
  claim if result is none { rest.is_idle(@hosts[id]) }

  // No other host changes, and this one's phase changes only if it becomes available.
  claim safety.differ_only_at(old @hosts, @hosts, id)
  claim if result == :become_available {
    (old @hosts)[id].phase is :returning and @hosts[id].phase is :available
  } else {
    @hosts[id].phase == (old @hosts)[id].phase
  }

  // A report that has just been sent makes the earlier ones on its link needless.
  claim if result is some(:report_to(_)) and reports_flow(old @hosts, old @in_flight) {
    @in_flight.last() is some(packet) and progress.is_latest(packet, @hosts)
  }

  duty = try @hosts[id].next_duty()
  match duty {
    :join => @join(id)
    :become_available => @make_available(id)
    :mourn(other) => @mourn(id, other)
    :acknowledge => @acknowledge(id)
    :report_to(other) => @send_report(id, other)
  }

  duty
}

fn Cluster.join(edit self, id: HostId) { @hosts[id].join() }

fn Cluster.make_available(edit self, id: HostId) {
  proved require id < @hosts.size and @hosts[id].may_become_available()

  spec fact = Fact {
    host: id,
    joined: @hosts[id].run,
    posts: 0,
    witness: @survivor.host,
    witness_run: @survivor.run,
  }

  proof safety.join_is_settled(@hosts, @history, id, fact)
  @history = proof_only(History { ..@history, facts: @history.facts + [fact] })
  @hosts[id].become_available()
  proof safety.one_host_changes(old @hosts, @hosts, @history, id)
}

fn Cluster.mourn(edit self, id: HostId, other: HostId) {
  proved require id < @hosts.size and other < @hosts.size and @hosts[id].should_mourn(other)

  @hosts[id].mourn(other)
  @survivor = proof_only(Survivor { host: id, run: @hosts[id].run })
  proof safety.one_host_changes(old @hosts, @hosts, @history, id)
}

fn Cluster.acknowledge(edit self, id: HostId) {
  proved require id < @hosts.size and @hosts[id].may_acknowledge()
  claim @receipts.last() is some(receipt) and receipt.host == id and every other, host in @hosts {
    if safety.lists(@hosts[id], other) { holds(host, receipt) }
  }

  spec fact = Fact {
    host: id,
    joined: 1,
    posts: @hosts[id].next_to_acknowledge + 1,
    witness: id,
    witness_run: @hosts[id].run,
  }

  proof safety.fact_is_settled(@hosts, @history, id, fact)
  @history = proof_only(History { ..@history, facts: @history.facts + [fact] })
  @receipts.push(@hosts[id].acknowledge())
  proof safety.one_host_changes(old @hosts, @hosts, @history, id)
}

fn Cluster.send_report(edit self, from: HostId, to: HostId) {
  report = @hosts[from].report_to(to)
  prove if reports_flow(old @hosts, old @in_flight) {
    progress.is_modest((old @hosts)[from], (old @hosts)[to])
  }

  prove if reports_flow(old @hosts, old @in_flight) {
    progress.is_latest(Packet { from, to, body: :report(report) }, @hosts)
  }

  proof safety.one_host_changes(old @hosts, @hosts, @history, from)
  proof safety.report_is_sent(@hosts, @history, report)
  @history = proof_only(History { ..@history, sent: @history.sent + [report] })
  packet = Packet { from, to, body: :report(report) }
  proof progress.report_is_sent(old @hosts, @hosts, @in_flight, packet)
  @in_flight.push(packet)
}

// The board that an available host shows has every acknowledged post, under the host that took it.
pub proof fn every_receipt_can_be_read(cluster: Cluster, id: HostId, receipt: Receipt) {
  require id < cluster.hosts.size and cluster.hosts[id].phase is :available
  require cluster.receipts.has(receipt)
  claim if cluster.hosts[id].record.board() returns board {
    any (origin, post) in board { origin == receipt.host and post.text == receipt.text }
  }
}

// A returning host that has nothing left to do names at least one host to wait for.
pub proof fn every_wait_names_a_host(cluster: Cluster, id: HostId) {
  require id < cluster.hosts.size and cluster.hosts[id].phase is :returning
  require cluster.hosts[id].next_duty() is none
  claim if cluster.hosts[id].awaited() returns named { not named.is_empty() }

  host = cluster.hosts[id]
  if safety.has_all_answers(host) {
    // It would list the survivor, who would be either itself or someone who has confirmed its join.
    safety.answers_bring_every_fact(cluster.hosts, cluster.history, id, cluster.history.facts.size)
  }
}

// Whether every packet that was needed has arrived, and no host has anything left to do.
pub spec fn is_at_rest(cluster: Cluster) -> Bool {
  cluster.in_flight.is_empty()
    and notices_flow(cluster.hosts, cluster.in_flight)
    and reports_flow(cluster.hosts, cluster.in_flight)
    and rest.are_idle(cluster.hosts)
}

// If the board is open, every host that's on is available, holds all the posts that the others do,
// and has acknowledged its own. If it's closed, each lists a host that's off.
pub proof fn nobody_is_stuck_at_rest(cluster: Cluster) {
  require is_at_rest(cluster)
  claim rest.nobody_is_stuck(cluster.hosts)

  // With nothing on its way, the hosts that are on know all that they need of each other.
  rest.all_news_is_in(cluster.hosts, cluster.history)
  rest.waits_have_ended(cluster.hosts, cluster.history, cluster.survivor)
}

// A wait that's left names only hosts that are off, so there's always one to switch on.
pub proof fn a_wait_at_rest_names_absent_hosts(cluster: Cluster, id: HostId) {
  require is_at_rest(cluster), id < cluster.hosts.size, cluster.hosts[id].phase is :returning
  claim if cluster.hosts[id].awaited() returns named {
    not named.is_empty() and every other in named { cluster.hosts[other].phase is :off }
  }

  rest.all_news_is_in(cluster.hosts, cluster.history)
  nobody_is_stuck_at_rest(cluster)
}
