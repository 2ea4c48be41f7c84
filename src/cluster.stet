// All the hosts, and the network between them. Each method is one step, and the caller chooses
// which comes next, so a packet can be delayed for any time and a host can go off at any moment.
//
// This file has the steps that a user or the network takes. The one that a host takes by itself is
// `work`, in cluster/duties.stet.
part cluster/duties, cluster/terms, cluster/lemmas, cluster/theorems

import ./copies
import ./host { Duty, Host, Receipt, Report }
import ./packet { Connection, Link, Packet }
import ./progress { gets_notice, gets_retirement_notice, notices_flow, reports_flow }
import ./record { HostId, Run }
import ./rest
import ./retirement
import ./safety { Fact, History, Survivor }

pub type Cluster {
  pub readonly hosts: List<Host>,
  pub readonly in_flight: List<Packet>,
  pub readonly receipts: List<Receipt>,  // One for each acknowledged post. No host reads these.
  // Those whose posts no remaining host holds, in the same order.
  pub readonly lost: List<Receipt>,
  history: ProofOnly<History>,
  survivor: ProofOnly<Survivor>,
}
  // Every available host holds every acknowledged post that isn't lost, word for word.
  claim every host in @hosts {
    if host.phase is :available {
      every receipt in @receipts { holds(host, receipt) or @lost.has(receipt) }
    }
  }

  // A post is lost just when no remaining host holds it, and only a retirement can bring that
  // about.
  claim every receipt in @receipts { @lost.has(receipt) == not is_kept(receipt, @hosts) }
  claim every receipt in @lost { @receipts.has(receipt) }
  claim every method except [retire] {
    @lost == old @lost and are_retired_alike(old @hosts, @hosts)
  }

  // Only a user switches a host or gives it a post.
  claim every method except [switch_on, switch_off, post] {
    same_hosts_on_and_posts_taken(old @hosts, @hosts)
  }

  // A retired host stays off, and nothing that it sent is still on its way.
  claim every host in @hosts { host.phase is :off or not host.is_retired }
  claim every packet in @in_flight {
    packet.link.from < @hosts.size
      and not (packet.body is :report(_) and @hosts[packet.link.from].is_retired)
  }

  // A report that has been dropped or discarded doesn't come back. The only way onto a link is to
  // be sent by a host that's on, and to show that host as it is then.
  claim every method {
    every packet in @in_flight { (old @in_flight).has(packet) or is_new(packet, @hosts) }
  }

  // An acknowledgment is never taken back.
  claim every method { (old @receipts).is_prefix_of(@receipts) }

  // Every host that's on is told of every crash and retirement, unless the notice is discarded.
  claim every method except [discard] {
    if notices_flow(old @hosts, old @in_flight) { notices_flow(@hosts, @in_flight) }
  }

  // In the same way, each is sent all that it needs to know of the others that are on.
  claim every method except [discard] {
    if reports_flow(old @hosts, old @in_flight) { reports_flow(@hosts, @in_flight) }
  }

  // The rest are why an available host has every post that survives.
  claim safety.is_safe(@hosts, @history)
  claim safety.is_survivor(@survivor, @hosts, @history.facts)
  claim every packet in @in_flight { is_genuine(packet, @hosts, @history.sent) }
  claim every receipt in @receipts { is_settled(receipt, @history.facts) }
  claim every receipt in @receipts {
    receipt.host < @hosts.size and holds(@hosts[receipt.host], receipt)
  }
  claim every host in @hosts { copies.has_true_copies(host, @hosts) }
  claim every report in @history.sent { copies.carries_true_copies(report, @hosts) }

pub fn Cluster.new(host_count: Size) -> Cluster {
  require host_count > 0
  claim notices_flow(result.hosts, result.in_flight)
  claim reports_flow(result.hosts, result.in_flight)
  claim every host in result.hosts { not host.is_retired }

  Cluster {
    hosts: List.filled_by(host_count, id => Host(id, host_count)),
    in_flight: [],
    receipts: [],
    lost: [],
    history: proof_only(History { sent: [], facts: [] }),
    survivor: proof_only(Survivor { host: 0, run: 1 }),
  }
}

pub fn Cluster.is_open(self) -> Bool {
  claim result == has_available_host(@hosts)

  @hosts.any(host => host.phase is :available)
}

// The host's latest run that has really ended, which is what a crash notice tells the others.
fn latest_ended_run(host: Host) -> Run {
  if host.phase is :off { host.run } else { host.run - 1 }
}

pub fn Cluster.switch_off(edit self, id: HostId) {
  claim safety.differ_only_at(old @hosts, @hosts, id) and @hosts[id].phase is :off

  @hosts[id].switch_off()
  proof safety.one_host_changes(old @hosts, @hosts, @history, id)
  spec hosts = @hosts
  for other in 0..@hosts.size {
    invariant @hosts == hosts and (old @in_flight).is_prefix_of(@in_flight)
    invariant every to in 0..other { gets_notice(@hosts[id], @hosts[to], @in_flight) }

    @send_crash_notice(Link { from: id, to: other })
  }
}

// The host is told of the crashes and retirements that it missed, with the usual delays.
pub fn Cluster.switch_on(edit self, id: HostId) {
  claim safety.differ_only_at(old @hosts, @hosts, id) and @hosts[id].phase is :returning

  @hosts[id].switch_on()
  proof safety.one_host_changes(old @hosts, @hosts, @history, id)
  spec hosts = @hosts
  for other in 0..@hosts.size {
    invariant @hosts == hosts and (old @in_flight).is_prefix_of(@in_flight)
    invariant every from in 0..other { gets_notice(@hosts[from], @hosts[id], @in_flight) }
    invariant every from in 0..other {
      gets_retirement_notice(@hosts[from], @hosts[id], @in_flight)
    }

    link = Link { from: other, to: id }
    @send_crash_notice(link)
    @send_retirement_notice(link)
  }
}

// Ends a host that's off, along with its disk and the reports that it still has on their way.
pub fn Cluster.retire(edit self, id: HostId) {
  claim safety.differ_only_at(old @hosts, @hosts, id) and @hosts[id].is_retired
  claim @hosts[id].phase is :off and (old @hosts)[id].phase is :off
  claim every receipt in old @lost { @lost.has(receipt) }

  @hosts[id].retire()
  proof safety.one_host_changes(old @hosts, @hosts, @history, id)
  @in_flight.retain(packet => packet.link.from != id or packet.body is not :report(_))
  @lost = @receipts.filter(receipt => not survives(receipt, @hosts))
  spec hosts = @hosts
  spec packets = @in_flight
  for other in 0..@hosts.size {
    invariant @hosts == hosts and packets.is_prefix_of(@in_flight)
    invariant every to in 0..other { gets_retirement_notice(@hosts[id], @hosts[to], @in_flight) }

    @send_retirement_notice(Link { from: id, to: other })
  }
}

fn survives(receipt: Receipt, hosts: [Host]) -> Bool {
  claim result == any host in hosts {
    not host.is_retired and receipt.position < safety.posts(host, receipt.host)
  }

  hosts.any(
    host => not host.is_retired and receipt.position < host.record.entries[receipt.host].posts.size
  )
}

fn Cluster.send_crash_notice(edit self, link: Link) {
  run = latest_ended_run(@hosts[link.from])
  if run > 0 and link.from != link.to and @hosts[link.to].phase is not :off {
    @in_flight.push(Packet { link, body: :crash_notice(run) })
  }
}

fn Cluster.send_retirement_notice(edit self, link: Link) {
  if @hosts[link.from].is_retired and @hosts[link.to].phase is not :off {
    @in_flight.push(Packet { link, body: :retirement_notice })
  }
}

pub fn Cluster.post(edit self, id: HostId, text: Str) {
  claim copies.posts_from(@hosts[id], id).last()?.text == text
  claim safety.posts(@hosts[id], id) == safety.posts((old @hosts)[id], id) + 1

  @hosts[id].take_post(text)
  proof progress.host_has_news(old @hosts, @hosts, @history, @in_flight, id)
  proof safety.one_host_changes(old @hosts, @hosts, @history, id)
}

// A packet is lost if its host is off when it arrives.
pub fn Cluster.deliver(edit self, index: Size) {
  packet = @in_flight.swap_remove(index)
  if @hosts[packet.receiver()].phase is :off { return }
  Link { from, to } = packet.link
  match packet.body {
    :report(report) => {
      @deliver_report(to, report)
      proof progress.report_arrives(old @hosts, @hosts, @history, old @in_flight, to, report)
      proof progress.report_is_spent(
        @hosts,
        old @in_flight,
        @in_flight,
        packet,
        (old @hosts)[to],
        report,
      )
    }
    :crash_notice(run) => {
      @hosts[to].receive_crash_notice(from, run)
      proof safety.one_host_changes(old @hosts, @hosts, @history, to)
      proof progress.notice_arrives(old @hosts, @hosts, old @in_flight, @in_flight, to)
    }
    :retirement_notice => @deliver_retirement_notice(to, from)
    :drop_notice(connection) => {
      if @connection(packet.link) == connection { @hosts[from].receive_drop_notice(to) }

      proof safety.one_host_changes(old @hosts, @hosts, @history, from)
      proof progress.drop_notice_arrives(old @hosts, @hosts, old @in_flight, @in_flight, packet)
    }
  }

  proof progress.notices_still_flow(old @hosts, @hosts, old @in_flight, packet.receiver())
  proof progress.notice_is_spent(@hosts, old @in_flight, @in_flight, packet)
}

fn Cluster.deliver_retirement_notice(edit self, id: HostId, retired: HostId) {
  proved require retired < @hosts.size and @hosts[retired].is_retired
  claim safety.differ_only_at(old @hosts, @hosts, id) and @in_flight == old @in_flight
  claim safety.knows_retired(@hosts[id], retired)
  claim @hosts[id] == (old @hosts)[id] or progress.has_news((old @hosts)[id], @hosts[id])

  @hosts[id].hear_of_retirements([retired])
  proof progress.host_has_news(old @hosts, @hosts, @history, @in_flight, id)
  proof safety.one_host_changes(old @hosts, @hosts, @history, id)
}

fn Cluster.deliver_report(edit self, id: HostId, report: Report) {
  proved require @history.sent.has(report)
  proved require report.from < @hosts.size and report.run <= @hosts[report.from].run
  proved require not @hosts[report.from].is_retired
  claim safety.differ_only_at(old @hosts, @hosts, id) and @in_flight == old @in_flight
  claim safety.has_received((old @hosts)[id], @hosts[id], report)
  claim progress.has_learned((old @hosts)[id], @hosts[id], report)

  @hosts[id].receive_report(report)

  // The report's posts are true copies, so the host's still are, and it got none of its own.
  prove copies.has_true_copies(@hosts[id], old @hosts)
  prove copies.posts_from(@hosts[id], id) == copies.posts_from((old @hosts)[id], id)

  // Its sender remains, so it brought no post that's lost.
  prove every receipt in @lost { not is_kept(receipt, @hosts) } by {
    prove @receipts.has(receipt)
    lost_post_stays_lost(old @hosts, @hosts, @history, id, report, receipt)
  }

  proof progress.notices_still_flow(old @hosts, @hosts, @in_flight, id)
  proof safety.report_arrives(old @hosts, @hosts, @history, id, report)
  proof progress.report_arrives(old @hosts, @hosts, @history, @in_flight, id, report)
}

// Takes one packet off the network, and tells nobody. That never loses a post, but a wait may not
// end unless a report replaces it. No user can discard: the simulation does, to save memory.
pub fn Cluster.discard(edit self, index: Size) {
  claim if notices_flow(old @hosts, old @in_flight) and (old @in_flight)[index].body is :report(_) {
    notices_flow(@hosts, @in_flight)
  }

  claim if reports_flow(old @hosts, old @in_flight)
      and progress.is_replaced(old @in_flight, index, @hosts) {
    reports_flow(@hosts, @in_flight)
  }

  _ = @in_flight.swap_remove(index)
}

fn Cluster.connection(self, link: Link) -> Connection? {
  if @hosts[link.from].phase is :off or @hosts[link.to].phase is :off { return none }
  Connection { from_run: @hosts[link.from].run, to_run: @hosts[link.to].run }
}

// A user's `drop`. It takes every report off the link, and returns whether there were any. The
// notices stay, as they come from the network.
pub fn Cluster.drop_reports(edit self, link: Link) -> ignorable Bool {
  claim @hosts == old @hosts and drops_just(link, old @in_flight, @in_flight)
  claim result == (@in_flight != old @in_flight)
  claim result == carries_reports(link, old @in_flight)

  dropped_runs = @in_flight.filter_map(packet => packet.reporting_run(link))
  if dropped_runs.is_empty() { return false }
  @in_flight.retain(packet => packet.reporting_run(link) is none)

  // Hosts greet each other after a restart, but two that stay on might otherwise wait for ever.
  if @connection(link) is some(connection) and dropped_runs.has(connection.from_run) {
    @in_flight.push_unique(Packet { link, body: :drop_notice(connection) })
  }

  true
}
