// All the hosts, and the network between them. Each method is one step, and the caller chooses
// which comes next, so a packet can be delayed for any time and a host can go off at any moment.
import ./copies
import ./host { Duty, Host, Receipt, Report }
import ./packet { Connection, Link, Packet }
import ./progress { gets_notice, gets_retirement_notice, notices_flow, reports_flow }
import ./record { HostId, Run }
import ./rest
import ./retirement
import ./safety { Fact, History, Survivor }

pub type Cluster {
  pub readonly hosts: List<Host>,
  pub readonly in_flight: List<Packet>,
  pub readonly receipts: List<Receipt>,  // One for each acknowledged post. No host reads these.
  // Those whose posts no remaining host holds, in the same order.
  pub readonly lost: List<Receipt>,
  history: ProofOnly<History>,
  survivor: ProofOnly<Survivor>,
}
  // Every available host holds every acknowledged post that isn't lost, word for word.
  claim every host in @hosts {
    if host.phase is :available {
      every receipt in @receipts { holds(host, receipt) or @lost.has(receipt) }
    }
  }

  // A post is lost just when no remaining host holds it, and only a retirement can bring that
  // about.
  claim every receipt in @receipts { @lost.has(receipt) == not is_kept(receipt, @hosts) }
  claim every receipt in @lost { @receipts.has(receipt) }
  claim every method except [retire] {
    @lost == old @lost and are_retired_alike(old @hosts, @hosts)
  }

  // Only a user switches a host or gives it a post.
  claim every method except [switch_on, switch_off, post] {
    same_hosts_on_and_posts_taken(old @hosts, @hosts)
  }

  // A retired host stays off, and nothing that it sent is still on its way.
  claim every host in @hosts { host.phase is :off or not host.is_retired }
  claim every packet in @in_flight {
    packet.link.from < @hosts.size
      and not (packet.body is :report(_) and @hosts[packet.link.from].is_retired)
  }

  // A report that has been dropped doesn't come back. The only way onto a link is to be sent by a
  // host that's on, and to show that host as it is then.
  claim every method {
    every packet in @in_flight { (old @in_flight).has(packet) or is_new(packet, @hosts) }
  }

  // An acknowledgment is never taken back.
  claim every method { (old @receipts).is_prefix_of(@receipts) }

  // Every host that's on is told of every crash and retirement, unless `discard` drops the notice.
  claim every method except [discard] {
    if notices_flow(old @hosts, old @in_flight) { notices_flow(@hosts, @in_flight) }
  }

  // In the same way, each is sent all that it needs to know of the others that are on.
  claim every method except [discard] {
    if reports_flow(old @hosts, old @in_flight) { reports_flow(@hosts, @in_flight) }
  }

  // The rest are why an available host has every post that survives.
  claim safety.is_safe(@hosts, @history)
  claim safety.is_survivor(@survivor, @hosts, @history.facts)
  claim every packet in @in_flight { is_genuine(packet, @hosts, @history.sent) }
  claim every receipt in @receipts { is_settled(receipt, @history.facts) }
  claim every receipt in @receipts {
    receipt.host < @hosts.size and holds(@hosts[receipt.host], receipt)
  }
  claim every host in @hosts { copies.has_true_copies(host, @hosts) }
  claim every report in @history.sent { copies.carries_true_copies(report, @hosts) }

spec fn holds(host: Host, receipt: Receipt) -> Bool {
  posts = copies.posts_from(host, receipt.host)
  receipt.position < posts.size and posts[receipt.position].text == receipt.text
}

spec fn is_kept(receipt: Receipt, hosts: [Host]) -> Bool {
  any host in hosts { not host.is_retired and holds(host, receipt) }
}

pub spec fn are_retired_alike(before: [Host], after: [Host]) -> Bool {
  after.size == before.size
    and every id in 0..before.size { after[id].is_retired == before[id].is_retired }
}

// Whether the same hosts are on, and each has taken as many posts from its own users.
pub spec fn same_hosts_on_and_posts_taken(before: [Host], after: [Host]) -> Bool {
  after.size == before.size and every id in 0..before.size {
    (after[id].phase is :off) == (before[id].phase is :off)
      and safety.posts(after[id], id) == safety.posts(before[id], id)
  }
}

spec fn is_genuine(packet: Packet, hosts: [Host], sent: [Report]) -> Bool {
  match packet.body {
    :report(report) => {
      sent.has(report)
        and report.from == packet.link.from
        and packet.link.from < hosts.size
        and report.run <= hosts[packet.link.from].run
    }
    :crash_notice(run) =>
      packet.link.from < hosts.size and run <= safety.ended(hosts[packet.link.from])
    :retirement_notice => packet.link.from < hosts.size and hosts[packet.link.from].is_retired
    :drop_notice(_) => true
  }
}

spec fn is_new(packet: Packet, hosts: [Host]) -> Bool {
  if packet.body is :report(report) {
    packet.link.from < hosts.size
      and hosts[packet.link.from].phase is not :off
      and report.run == hosts[packet.link.from].run
      and safety.is_snapshot(report, hosts[packet.link.from])
  }
}

spec fn is_settled(receipt: Receipt, facts: [Fact]) -> Bool {
  any fact in facts {
    fact.host == receipt.host and fact.joined == 1 and fact.posts == receipt.position + 1
  }
}

pub fn Cluster.new(host_count: Size) -> Cluster {
  require host_count > 0
  claim notices_flow(result.hosts, result.in_flight)
  claim reports_flow(result.hosts, result.in_flight)
  claim every host in result.hosts { not host.is_retired }

  Cluster {
    hosts: List.filled_by(host_count, id => Host(id, host_count)),
    in_flight: [],
    receipts: [],
    lost: [],
    history: proof_only(History { sent: [], facts: [] }),
    survivor: proof_only(Survivor { host: 0, run: 1 }),
  }
}

pub spec fn has_available_host(hosts: [Host]) -> Bool {
  any host in hosts { host.phase is :available }
}

pub fn Cluster.is_open(self) -> Bool {
  claim result == has_available_host(@hosts)

  @hosts.any(host => host.phase is :available)
}

fn latest_ended_run(host: Host) -> Run {
  if host.phase is :off { host.run } else { host.run - 1 }
}

pub fn Cluster.switch_off(edit self, id: HostId) {
  claim safety.differ_only_at(old @hosts, @hosts, id) and @hosts[id].phase is :off

  @hosts[id].switch_off()
  proof safety.one_host_changes(old @hosts, @hosts, @history, id)
  spec hosts = @hosts
  for other in 0..@hosts.size {
    invariant @hosts == hosts and (old @in_flight).is_prefix_of(@in_flight)
    invariant every to in 0..other { gets_notice(@hosts[id], @hosts[to], @in_flight) }

    @send_crash_notice(Link { from: id, to: other })
  }
}

// The host is told of the crashes and retirements that it missed, with the usual delays.
pub fn Cluster.switch_on(edit self, id: HostId) {
  claim safety.differ_only_at(old @hosts, @hosts, id) and @hosts[id].phase is :returning

  @hosts[id].switch_on()
  proof safety.one_host_changes(old @hosts, @hosts, @history, id)
  spec hosts = @hosts
  for other in 0..@hosts.size {
    invariant @hosts == hosts and (old @in_flight).is_prefix_of(@in_flight)
    invariant every from in 0..other { gets_notice(@hosts[from], @hosts[id], @in_flight) }
    invariant every from in 0..other {
      gets_retirement_notice(@hosts[from], @hosts[id], @in_flight)
    }

    link = Link { from: other, to: id }
    @send_crash_notice(link)
    @send_retirement_notice(link)
  }
}

// Ends a host that's off, along with its disk and the reports that it still has on their way.
pub fn Cluster.retire(edit self, id: HostId) {
  claim safety.differ_only_at(old @hosts, @hosts, id) and @hosts[id].is_retired
  claim @hosts[id].phase is :off and (old @hosts)[id].phase is :off
  claim every receipt in old @lost { @lost.has(receipt) }

  @hosts[id].retire()
  proof safety.one_host_changes(old @hosts, @hosts, @history, id)
  @in_flight.retain(packet => packet.link.from != id or packet.body is not :report(_))
  @lost = @receipts.filter(receipt => not survives(receipt, @hosts))
  spec hosts = @hosts
  spec packets = @in_flight
  for other in 0..@hosts.size {
    invariant @hosts == hosts and packets.is_prefix_of(@in_flight)
    invariant every to in 0..other { gets_retirement_notice(@hosts[id], @hosts[to], @in_flight) }

    @send_retirement_notice(Link { from: id, to: other })
  }
}

fn survives(receipt: Receipt, hosts: [Host]) -> Bool {
  claim result == any host in hosts {
    not host.is_retired and receipt.position < safety.posts(host, receipt.host)
  }

  hosts.any(
    host => not host.is_retired and receipt.position < host.record.entries[receipt.host].posts.size
  )
}

fn Cluster.send_crash_notice(edit self, link: Link) {
  run = latest_ended_run(@hosts[link.from])
  if run > 0 and link.from != link.to and @hosts[link.to].phase is not :off {
    @in_flight.push(Packet { link, body: :crash_notice(run) })
  }
}

fn Cluster.send_retirement_notice(edit self, link: Link) {
  if @hosts[link.from].is_retired and @hosts[link.to].phase is not :off {
    @in_flight.push(Packet { link, body: :retirement_notice })
  }
}

pub fn Cluster.post(edit self, id: HostId, text: Str) {
  claim copies.posts_from(@hosts[id], id).last()?.text == text
  claim safety.posts(@hosts[id], id) == safety.posts((old @hosts)[id], id) + 1

  @hosts[id].take_post(text)
  proof progress.host_has_news(old @hosts, @hosts, @history, @in_flight, id)
  proof safety.one_host_changes(old @hosts, @hosts, @history, id)
}

// A packet is lost if its host is off when it arrives.
pub fn Cluster.deliver(edit self, index: Size) {
  packet = @in_flight.swap_remove(index)
  if @hosts[packet.receiver()].phase is :off { return }
  Link { from, to } = packet.link
  match packet.body {
    :report(report) => {
      @deliver_report(to, report)
      proof progress.report_arrives(old @hosts, @hosts, @history, old @in_flight, to, report)
      proof progress.report_is_spent(
        @hosts,
        old @in_flight,
        @in_flight,
        packet,
        (old @hosts)[to],
        report,
      )
    }
    :crash_notice(run) => {
      @hosts[to].receive_crash_notice(from, run)
      proof safety.one_host_changes(old @hosts, @hosts, @history, to)
      proof progress.notice_arrives(old @hosts, @hosts, old @in_flight, @in_flight, to)
    }
    :retirement_notice => @deliver_retirement_notice(to, from)
    :drop_notice(connection) => {
      if @connection(packet.link) == connection { @hosts[from].receive_drop_notice(to) }

      proof safety.one_host_changes(old @hosts, @hosts, @history, from)
      proof progress.drop_notice_arrives(old @hosts, @hosts, old @in_flight, @in_flight, packet)
    }
  }

  proof progress.notices_still_flow(old @hosts, @hosts, old @in_flight, packet.receiver())
  proof progress.notice_is_spent(@hosts, old @in_flight, @in_flight, packet)
}

fn Cluster.deliver_retirement_notice(edit self, id: HostId, retired: HostId) {
  proved require retired < @hosts.size and @hosts[retired].is_retired
  claim safety.differ_only_at(old @hosts, @hosts, id) and @in_flight == old @in_flight
  claim safety.knows_retired(@hosts[id], retired)
  claim @hosts[id] == (old @hosts)[id] or progress.has_news((old @hosts)[id], @hosts[id])

  @hosts[id].hear_of_retirements([retired])
  proof progress.host_has_news(old @hosts, @hosts, @history, @in_flight, id)
  proof safety.one_host_changes(old @hosts, @hosts, @history, id)
}

fn Cluster.deliver_report(edit self, id: HostId, report: Report) {
  proved require @history.sent.has(report)
  proved require report.from < @hosts.size and report.run <= @hosts[report.from].run
  proved require not @hosts[report.from].is_retired
  claim safety.differ_only_at(old @hosts, @hosts, id) and @in_flight == old @in_flight
  claim safety.has_received((old @hosts)[id], @hosts[id], report)
  claim progress.has_learned((old @hosts)[id], @hosts[id], report)

  @hosts[id].receive_report(report)

  // The report's posts are true copies, so the host's still are, and it got none of its own.
  prove copies.has_true_copies(@hosts[id], old @hosts)
  prove copies.posts_from(@hosts[id], id) == copies.posts_from((old @hosts)[id], id)

  // Its sender remains, so it brought no post that's lost.
  prove every receipt in @lost { not is_kept(receipt, @hosts) } by {
    prove @receipts.has(receipt)
    lost_post_stays_lost(old @hosts, @hosts, @history, id, report, receipt)
  }

  proof progress.notices_still_flow(old @hosts, @hosts, @in_flight, id)
  proof safety.report_arrives(old @hosts, @hosts, @history, id, report)
  proof progress.report_arrives(old @hosts, @hosts, @history, @in_flight, id, report)
}

// Drops a packet. That never loses a post, but a wait may not end unless a report replaces it.
pub fn Cluster.discard(edit self, index: Size) {
  claim if notices_flow(old @hosts, old @in_flight) and (old @in_flight)[index].body is :report(_) {
    notices_flow(@hosts, @in_flight)
  }

  claim if reports_flow(old @hosts, old @in_flight)
      and progress.is_replaced(old @in_flight, index, @hosts) {
    reports_flow(@hosts, @in_flight)
  }

  _ = @in_flight.swap_remove(index)
}

fn Cluster.connection(self, link: Link) -> Connection? {
  if @hosts[link.from].phase is :off or @hosts[link.to].phase is :off { return none }
  Connection { from_run: @hosts[link.from].run, to_run: @hosts[link.to].run }
}

// Whether the link has lost all its reports and none of its notices, and the other links have just
// the packets that they had.
pub spec fn drops_just(link: Link, before: [Packet], after: [Packet]) -> Bool {
  every packet: Packet {
    if packet.link != link {
      after.has(packet) == before.has(packet)
    } else if packet.body is :report(_) {
      not after.has(packet)
    } else {
      after.has(packet) or not before.has(packet)
    }
  }
}

pub spec fn carries_reports(link: Link, packets: [Packet]) -> Bool {
  any packet in packets { packet.link == link and packet.body is :report(_) }
}

// Drops every report on a link, and returns whether there were any. The notices stay, as they come
// from the network.
pub fn Cluster.drop_reports(edit self, link: Link) -> ignorable Bool {
  claim @hosts == old @hosts and drops_just(link, old @in_flight, @in_flight)
  claim result == (@in_flight != old @in_flight)
  claim result == carries_reports(link, old @in_flight)

  dropped_runs = @in_flight.filter_map(packet => packet.reporting_run(link))
  if dropped_runs.is_empty() { return false }
  @in_flight.retain(packet => packet.reporting_run(link) is none)

  // Hosts greet each other after a restart, but two that stay on might otherwise wait for ever.
  if @connection(link) is some(connection) and dropped_runs.has(connection.from_run) {
    @in_flight.push_unique(Packet { link, body: :drop_notice(connection) })
  }

  true
}

// Has a host do its next duty, if it has one, and returns what that was.
pub fn Cluster.work(edit self, id: HostId) -> Duty? {
  // Each acknowledgment leaves a receipt, and so is covered by the claims on the cluster.
  claim @receipts.size == old @receipts.size + if result == :acknowledge { 1 } else { 0 }

  // A post is acknowledged only once it's stored by every host that the record lists.
  claim if result == :acknowledge {
    @receipts.last() is some(receipt) and receipt.host == id and every other, host in @hosts {
      if safety.lists(@hosts[id], other) { holds(host, receipt) }
    }
  }

  // A host stops only when it has nothing left to do.
  claim if result is none { rest.is_idle(@hosts[id]) }

  // No other host changes, and this one's phase changes only if it becomes available.
  claim safety.differ_only_at(old @hosts, @hosts, id)
  claim if result == :become_available {
    (old @hosts)[id].phase is :returning and @hosts[id].phase is :available
  } else {
    @hosts[id].phase == (old @hosts)[id].phase
  }

  // A report that has just been sent makes the earlier ones on its link needless.
  claim if result is some(:report_to(_)) and reports_flow(old @hosts, old @in_flight) {
    @in_flight.last() is some(packet) and progress.is_latest(packet, @hosts)
  }

  duty = try @hosts[id].next_duty()
  match duty {
    :join => @join(id)
    :become_available => @make_available(id)
    :mourn(other) => @mourn(id, other)
    :acknowledge => @acknowledge(id)
    :report_to(other) => @send_report(Link { from: id, to: other })
  }

  duty
}

fn Cluster.join(edit self, id: HostId) {
  @hosts[id].join()
  proof progress.host_has_news(old @hosts, @hosts, @history, @in_flight, id)
  proof safety.one_host_changes(old @hosts, @hosts, @history, id)
}

fn Cluster.make_available(edit self, id: HostId) {
  proved require id < @hosts.size and @hosts[id].may_become_available()

  spec asked_everyone = safety.lists_retired(@hosts[id])
  spec survivor = if asked_everyone {
    Survivor { host: id, run: @hosts[id].run }
  } else {
    @survivor
  }

  spec kept = if asked_everyone {
    retirement.giving_up_lost(@history.facts, @hosts)
  } else {
    @history.facts
  }

  spec history = History {
    ..@history,
    facts: kept + [safety.join_fact(@hosts[id], survivor, asked_everyone)],
  }

  prove safety.is_ready(@hosts, history, id, survivor) by {
    if asked_everyone {
      safety.common_join_is_settled(@hosts, @history, id, survivor)
    } else {
      safety.join_is_settled(@hosts, @history, id, survivor)
    }
  }

  @history = proof_only(history)
  @survivor = proof_only(survivor)
  @hosts[id].become_available()
  proof progress.host_has_news(old @hosts, @hosts, @history, @in_flight, id)
  proof safety.one_host_changes(old @hosts, @hosts, @history, id)
  prove every receipt in @receipts { is_settled(receipt, @history.facts) }
  prove every receipt in @receipts { holds(@hosts[id], receipt) or @lost.has(receipt) } by {
    kept_post_is_held(@hosts, @history, id, receipt)
  }
}

fn Cluster.mourn(edit self, id: HostId, other: HostId) {
  proved require id < @hosts.size and other < @hosts.size and @hosts[id].should_mourn(other)

  @hosts[id].mourn(other)
  proof progress.host_has_news(old @hosts, @hosts, @history, @in_flight, id)
  @survivor = proof_only(Survivor { host: id, run: @hosts[id].run })
  proof safety.one_host_changes(old @hosts, @hosts, @history, id)
}

fn Cluster.acknowledge(edit self, id: HostId) {
  proved require id < @hosts.size and @hosts[id].may_acknowledge()
  claim @receipts.last() is some(receipt) and receipt.host == id and every other, host in @hosts {
    if safety.lists(@hosts[id], other) { holds(host, receipt) }
  }

  spec fact = Fact {
    host: id,
    joined: 1,
    posts: @hosts[id].next_to_acknowledge + 1,
    witness: id,
    witness_run: @hosts[id].run,
    is_common: false,
    given_up: 0,
  }

  proof safety.fact_is_settled(@hosts, @history, id, fact)
  @history = proof_only(History { ..@history, facts: @history.facts + [fact] })
  @receipts.push(@hosts[id].acknowledge())
  proof safety.one_host_changes(old @hosts, @hosts, @history, id)
}

fn Cluster.send_report(edit self, link: Link) {
  proved require link.from < @hosts.size and @hosts[link.from].phase is not :off
  claim if reports_flow(old @hosts, old @in_flight) {
    @in_flight.last() is some(packet) and progress.is_latest(packet, @hosts)
  }

  Link { from, to } = link
  report = @hosts[from].report_to(to)
  prove if reports_flow(old @hosts, old @in_flight) {
    progress.is_modest((old @hosts)[from], (old @hosts)[to])
  }

  prove if reports_flow(old @hosts, old @in_flight) {
    progress.is_latest(Packet { link, body: :report(report) }, @hosts)
  }

  proof safety.one_host_changes(old @hosts, @hosts, @history, from)
  proof safety.report_is_sent(@hosts, @history, report)
  @history = proof_only(History { ..@history, sent: @history.sent + [report] })
  packet = Packet { link, body: :report(report) }
  proof progress.report_is_sent(old @hosts, @hosts, @in_flight, packet)
  @in_flight.push(packet)
}

// Whether the post is at the host that took it, which every other copy of it matches.
spec fn is_original(receipt: Receipt, hosts: [Host]) -> Bool {
  receipt.host < hosts.size
    and holds(hosts[receipt.host], receipt)
    and every host in hosts { copies.has_true_copies(host, hosts) }
}

proof fn counting_posts_is_enough(hosts: [Host], receipt: Receipt) {
  require is_original(receipt, hosts)
  claim every x in 0..hosts.size {
    holds(hosts[x], receipt) == (receipt.position < safety.posts(hosts[x], receipt.host))
  }
}

proof fn lost_post_stays_lost(
  before: [Host],
  after: [Host],
  history: History,
  id: Int,
  report: Report,
  receipt: Receipt,
) {
  require safety.is_safe(before, history), safety.differ_only_at(before, after, id)
  require history.sent.has(report), report.from < before.size, not before[report.from].is_retired
  require safety.has_received(before[id], after[id], report)
  require is_original(receipt, before), not is_kept(receipt, before)
  claim not is_kept(receipt, after)

  counting_posts_is_enough(before, receipt)
}

proof fn kept_post_is_held(hosts: [Host], history: History, id: Int, receipt: Receipt) {
  require safety.is_safe(hosts, history), 0 <= id < hosts.size, hosts[id].phase is :available
  require is_original(receipt, hosts), is_settled(receipt, history.facts)
  claim holds(hosts[id], receipt) or not is_kept(receipt, hosts)
}

// The board that an available host shows has every acknowledged post that isn't lost, under the
// host that took it.
pub proof fn every_receipt_can_be_read(cluster: Cluster, id: HostId, receipt: Receipt) {
  require id < cluster.hosts.size and cluster.hosts[id].phase is :available
  require cluster.receipts.has(receipt), not cluster.lost.has(receipt)
  claim if cluster.hosts[id].record.board() returns board {
    any (origin, post) in board { origin == receipt.host and post.text == receipt.text }
  }
}

// So if nobody is retired, no post is lost, and no host asks any but those that it lists.
pub proof fn only_retiring_does_harm(cluster: Cluster) {
  claim every receipt in cluster.lost {
    receipt.host < cluster.hosts.size and cluster.hosts[receipt.host].is_retired
  }

  claim every host in cluster.hosts { retirement.are_retired(host.record.retired, cluster.hosts) }
}

// A returning host that has nothing left to do names at least one host to wait for.
pub proof fn every_wait_names_a_host(cluster: Cluster, id: HostId) {
  require id < cluster.hosts.size and cluster.hosts[id].phase is :returning
  require cluster.hosts[id].next_duty() is none
  claim if cluster.hosts[id].awaited() returns named { not named.is_empty() }

  rest.needs_an_answer(cluster.hosts, cluster.history, cluster.survivor, id)
}

// Whether every packet that was needed has arrived, and no host has anything left to do.
pub spec fn is_at_rest(cluster: Cluster) -> Bool {
  cluster.in_flight.is_empty()
    and notices_flow(cluster.hosts, cluster.in_flight)
    and reports_flow(cluster.hosts, cluster.in_flight)
    and rest.are_idle(cluster.hosts)
}

// If the board is open, every host that's on is available, holds all the posts that the others do,
// and has acknowledged its own. If it's closed, each needs the answer of a remaining host that's
// off.
pub proof fn nobody_is_stuck_at_rest(cluster: Cluster) {
  require is_at_rest(cluster)
  claim rest.nobody_is_stuck(cluster.hosts)

  // With nothing on its way, the hosts that are on know all that they need of each other.
  rest.all_news_is_in(cluster.hosts, cluster.history)
  rest.waits_have_ended(cluster.hosts, cluster.history, cluster.survivor)
}

// With every remaining host on, the board is open. A simulation always has one that remains.
pub proof fn remaining_hosts_open_the_board(cluster: Cluster) {
  require is_at_rest(cluster), any host in cluster.hosts { not host.is_retired }
  require every host in cluster.hosts { host.is_retired or host.phase is not :off }
  claim every host in cluster.hosts { host.is_retired or host.phase is :available }

  nobody_is_stuck_at_rest(cluster)
}

// A wait that's left names only remaining hosts that are off, so there's always one to switch on.
pub proof fn a_wait_at_rest_names_absent_hosts(cluster: Cluster, id: HostId) {
  require is_at_rest(cluster), id < cluster.hosts.size, cluster.hosts[id].phase is :returning
  claim if cluster.hosts[id].awaited() returns named {
    not named.is_empty() and every other in named {
      cluster.hosts[other].phase is :off and not cluster.hosts[other].is_retired
    }
  }

  rest.all_news_is_in(cluster.hosts, cluster.history)
  nobody_is_stuck_at_rest(cluster)
}
