// Why no host waits for one that's on, once the packets have all arrived. None of this is compiled.
//
// Whatever one host still has to learn of another is on its way: it's in flight, or its sender owes
// a report, or will when a drop notice arrives. Every step keeps that true, except for one that
// discards a packet which is still needed.
import ./host { Host, Report }
import ./packet { Packet }
import ./safety {
  History, ended, has_all, is_answered_by, is_confirmed_by, joined, mourned, noticed, posts,
}

pub spec fn is_on(host: Host) -> Bool { host.phase is not :off }

pub spec fn is_notice_of(packet: Packet, from: Host, to: Host) -> Bool {
  packet.link.from == from.id
    and packet.link.to == to.id
    and packet.body is :crash_notice(run)
    and run == ended(from)
}

// Whether `to` knows of the latest crash of `from`, or will when the packets arrive.
pub spec fn gets_notice(from: Host, to: Host, packets: [Packet]) -> Bool {
  from.id == to.id
    or not is_on(to)
    or noticed(to, from.id) >= ended(from)
    or any packet in packets { is_notice_of(packet, from, to) }
}

// In the same way, whether `to` knows that `from` is retired, if it is, or is going to.
pub spec fn gets_retirement_notice(from: Host, to: Host, packets: [Packet]) -> Bool {
  not from.is_retired
    or not is_on(to)
    or safety.knows_retired(to, from.id)
    or any packet in packets {
      packet.link.from == from.id and packet.link.to == to.id and packet.body is :retirement_notice
    }
}

pub spec fn notices_flow(hosts: [Host], packets: [Packet]) -> Bool {
  every from in 0..hosts.size {
    every to in 0..hosts.size {
      gets_notice(hosts[from], hosts[to], packets)
        and gets_retirement_notice(hosts[from], hosts[to], packets)
    }
  }
}

// What a host has heard of another, beyond the parts that safety depends on.
pub spec fn heard(host: Host, x: Int) -> Int {
  if 0 <= x < host.peers.size { host.peers[x].heard_run } else { 0 }
}

pub spec fn combined(host: Host, x: Int) -> Int {
  if 0 <= x < host.peers.size { host.peers[x].combined_run } else { 0 }
}

pub spec fn seen_available(host: Host, x: Int) -> Int {
  if 0 <= x < host.peers.size { host.peers[x].available_run } else { 0 }
}

pub spec fn posts_at(host: Host, x: Int, origin: Int) -> Int {
  if 0 <= x < host.peers.size { host.peers[x].posts_held.get(origin) else 0 } else { 0 }
}

pub spec fn owes(host: Host, x: Int) -> Bool {
  0 <= x < host.peers.size and host.peers[x].is_owed_report
}

// Whether `host` credits `other` with no run that it hasn't begun, and no post that it lacks.
pub spec fn is_modest(host: Host, other: Host) -> Bool {
  heard(host, other.id) <= other.run
    and combined(host, other.id) <= other.run
    and every x in 0..host.peers.size { posts_at(host, other.id, x) <= posts(other, x) }
}

pub spec fn has_record_of(host: Host, other: Host) -> Bool {
  has_all(host.record.retired, other.record.retired) and every x in 0..other.record.entries.size {
    joined(other, x) <= joined(host, x)
      and mourned(other, x) <= mourned(host, x)
      and posts(other, x) <= posts(host, x)
  }
}

// Whether a report from `from` would tell `to` nothing that it needs.
pub spec fn is_up_to_date(from: Host, to: Host) -> Bool {
  heard(to, from.id) >= from.run
    and has_record_of(to, from)
    and posts_at(to, from.id, to.id) >= posts(from, to.id)
    and if to.phase is :returning {
      combined(to, from.id) >= from.run
        and (from.phase is not :available or seen_available(to, from.id) >= from.run)
        and (joined(from, to.id) != to.run or is_confirmed_by(to, from.id))
        and (joined(from, to.id) != to.run
          or not has_all(from.record.retired, to.record.retired)
          or is_answered_by(to, from.id))
    }
}

// Whether the report shows `from` as it is now, and skips no post that `to` lacks.
pub spec fn is_fresh(report: Report, from: Host, to: Host) -> Bool {
  safety.is_snapshot(report, from)
    and report.is_available == (from.phase is :available)
    and every x, update in report.updates { update.skipped <= posts(to, x) }
}

// Whether the packet is a report on this link, from the sender's present run.
pub spec fn is_greeting(packet: Packet, from: Host, to: Host) -> Bool {
  packet.link.from == from.id
    and packet.link.to == to.id
    and packet.body is :report(report)
    and report.run == from.run
}

pub spec fn is_news(packet: Packet, from: Host, to: Host) -> Bool {
  is_greeting(packet, from, to) and packet.body is :report(report) and is_fresh(report, from, to)
}

// Whether the packet will have `from` report to `to` again, if both are on.
pub spec fn is_reminder(packet: Packet, from: Host, to: Host) -> Bool {
  packet.link.from == from.id
    and packet.link.to == to.id
    and packet.body is :drop_notice(connection)
    and connection.from_run == from.run
    and connection.to_run == to.run
}

// Whether `to` has heard from the present run of `from`, or is going to.
pub spec fn greets(from: Host, to: Host, packets: [Packet]) -> Bool {
  heard(to, from.id) >= from.run or owes(from, to.id) or any packet in packets {
    is_greeting(packet, from, to) or is_reminder(packet, from, to)
  }
}

// Whether `to` is going to be up to date, provided that `from` has heard from it.
pub spec fn informs(from: Host, to: Host, packets: [Packet]) -> Bool {
  heard(from, to.id) < to.run
    or is_up_to_date(from, to)
    or owes(from, to.id)
    or any packet in packets { is_news(packet, from, to) or is_reminder(packet, from, to) }
}

// Of any two hosts that are on, one makes itself known. From then on each keeps the other informed.
pub spec fn reports_flow(hosts: [Host], packets: [Packet]) -> Bool {
  every a in 0..hosts.size {
    every b in 0..hosts.size {
      is_modest(hosts[a], hosts[b])
        and if a != b and is_on(hosts[a]) and is_on(hosts[b]) {
          (greets(hosts[a], hosts[b], packets) or greets(hosts[b], hosts[a], packets))
            and informs(hosts[a], hosts[b], packets)
        }
    }
  }
}

// Whether the packet is all that its link needs, as a report is when it has just been sent.
pub spec fn is_latest(packet: Packet, hosts: [Host]) -> Bool {
  packet.link.from < hosts.size
    and packet.link.to < hosts.size
    and is_greeting(packet, hosts[packet.link.from], hosts[packet.link.to])
    and if heard(hosts[packet.link.from], packet.link.to) >= hosts[packet.link.to].run {
      is_news(packet, hosts[packet.link.from], hosts[packet.link.to])
    }
}

// Whether the packet at `index` is a report, and the last one is the latest on the same link.
pub spec fn is_replaced(packets: [Packet], index: Int, hosts: [Host]) -> Bool {
  0 <= index < packets.size - 1
    and packets[index].body is :report(_)
    and packets[index].link == packets[packets.size - 1].link
    and is_latest(packets[packets.size - 1], hosts)
}

// Whether a host has learned from the report all that it should, and nothing else.
pub spec fn has_learned(before: Host, after: Host, report: Report) -> Bool {
  can_combine = every x, update in report.updates { update.skipped <= posts(after, x) }
  from = report.from
  (every x in 0..before.peers.size {
    heard(after, x)
        == (if x == from { max(heard(before, x), report.run) } else { heard(before, x) })
      and combined(after, x) >= combined(before, x)
      and (combined(after, x) == combined(before, x)
        or (x == from and combined(after, x) == report.run))
      and seen_available(after, x) >= seen_available(before, x)
      and (is_confirmed_by(after, x) or not is_confirmed_by(before, x))
      and (is_answered_by(after, x)
        or not is_answered_by(before, x)
        or not has_all(before.record.retired, after.record.retired))
      and (every origin in 0..before.peers.size {
        posts_at(after, x, origin)
          == if x == from {
            max(posts_at(before, x, origin), safety.says_posts(report, origin))
          } else {
            posts_at(before, x, origin)
          }
      })
      and if owes(before, x)
          or heard(after, x) > heard(before, x)
          or (heard(after, x) > noticed(after, x) and not has_record_of(before, after)) {
            owes(after, x)
          }
  })
    and if can_combine {
      safety.includes(after, report)
        and combined(after, from) >= report.run
        and (not report.is_available or seen_available(after, from) >= report.run)
        and (safety.says_joined(report, before.id) != before.run or is_confirmed_by(after, from))
        and (safety.says_joined(report, before.id) != before.run
          or not has_all(report.retired, after.record.retired)
          or is_answered_by(after, from))
    }
}

// A report leaves its receiver owing whatever it has to pass on.
pub proof fn report_arrives(
  before: [Host],
  after: [Host],
  history: History,
  packets: [Packet],
  id: Int,
  report: Report,
) {
  require safety.is_safe(before, history), safety.differ_only_at(before, after, id)
  require history.sent.has(report), report.from < before.size, report.run <= before[report.from].run
  require safety.has_received(before[id], after[id], report),
    has_learned(before[id], after[id], report)
  claim if reports_flow(before, packets) { reports_flow(after, packets) }

  if reports_flow(before, packets) {
    prove every a in 0..after.size {
      every b in 0..after.size { is_modest(after[a], after[b]) }
    }

    prove every a in 0..after.size {
      every b in 0..after.size {
        if greets(before[a], before[b], packets) { greets(after[a], after[b], packets) }
      }
    }

    prove every a in 0..after.size {
      if a != id and informs(before[a], before[id], packets) {
        informs(after[a], after[id], packets)
      }
    }

    prove every b in 0..after.size {
      if b != id and is_on(before[b]) and informs(before[id], before[b], packets) {
        informs(after[id], after[b], packets)
      }
    }
  }
}

// Whether a host has changed in nothing but the reports that it owes and the crashes that it knows.
pub spec fn has_heard_the_same(before: Host, after: Host) -> Bool {
  after.run == before.run
    and after.phase == before.phase
    and after.record == before.record
    and after.peers.size == before.peers.size
    and every x in 0..before.peers.size {
      heard(after, x) == heard(before, x)
        and combined(after, x) == combined(before, x)
        and seen_available(after, x) == seen_available(before, x)
        and is_confirmed_by(after, x) == is_confirmed_by(before, x)
        and is_answered_by(after, x) == is_answered_by(before, x)
        and after.peers[x].posts_held == before.peers[x].posts_held
    }
}

// A report that's sent takes the place of the one that was owed.
pub proof fn report_is_sent(before: [Host], after: [Host], packets: [Packet], packet: Packet) {
  require every id in 0..before.size {
    before[id].id == id and before[id].peers.size == before.size
  }

  require safety.differ_only_at(before, after, packet.link.from)
  require has_heard_the_same(before[packet.link.from], after[packet.link.from])
  require every x in 0..before.size {
    x == packet.link.to or owes(after[packet.link.from], x) == owes(before[packet.link.from], x)
  }

  claim if reports_flow(before, packets) and is_latest(packet, after) {
    reports_flow(after, packets + [packet])
  }

  if reports_flow(before, packets) and is_latest(packet, after) {
    prove (packets + [packet])[packets.size] == packet
    prove every a in 0..after.size {
      every b in 0..after.size { is_modest(after[a], after[b]) }
    }

    prove every a in 0..after.size {
      every b in 0..after.size {
        if greets(before[a], before[b], packets) { greets(after[a], after[b], packets + [packet]) }
      }
    }

    prove every a in 0..after.size {
      every b in 0..after.size {
        if informs(before[a], before[b], packets) {
          informs(after[a], after[b], packets + [packet])
        }
      }
    }
  }
}

// Once its host has learned from a report, the packet is no longer needed.
pub proof fn report_is_spent(
  hosts: [Host],
  packets: [Packet],
  packets_left: [Packet],
  packet: Packet,
  receiver: Host,
  report: Report,
) {
  require every id in 0..hosts.size { hosts[id].id == id and hosts[id].peers.size == hosts.size }
  require every each in packets { each == packet or packets_left.has(each) }
  require packet.link.to < hosts.size,
    packet.body == :report(report),
    report.from == packet.link.from,
    packet.link.from < hosts.size
  require receiver.id == packet.link.to,
    receiver.run == hosts[packet.link.to].run,
    receiver.peers.size == hosts.size
  require has_learned(receiver, hosts[packet.link.to], report)
  claim if reports_flow(hosts, packets) { reports_flow(hosts, packets_left) }

  prove every a in 0..hosts.size {
    every b in 0..hosts.size {
      if greets(hosts[a], hosts[b], packets) { greets(hosts[a], hosts[b], packets_left) }
    }
  }

  prove if is_news(packet, hosts[packet.link.from], hosts[packet.link.to]) {
    is_up_to_date(hosts[packet.link.from], hosts[packet.link.to])
  }
}

// A crash notice has no bearing on the reports.
pub proof fn notice_arrives(
  before: [Host],
  after: [Host],
  packets: [Packet],
  packets_left: [Packet],
  id: Int,
) {
  require every x in 0..before.size { before[x].id == x }
  require safety.differ_only_at(before, after, id), has_heard_the_same(before[id], after[id])
  require every x in 0..before.size { owes(after[id], x) == owes(before[id], x) }
  require every packet in packets { packet.body is :crash_notice(_) or packets_left.has(packet) }
  claim if reports_flow(before, packets) { reports_flow(after, packets_left) }

  prove every a in 0..after.size {
    every b in 0..after.size {
      if greets(before[a], before[b], packets) { greets(after[a], after[b], packets_left) }
    }
  }

  prove every a in 0..after.size {
    every b in 0..after.size {
      if informs(before[a], before[b], packets) { informs(after[a], after[b], packets_left) }
    }
  }
}

// Once its sender owes a report, or either host has gone off, a drop notice is no longer needed.
pub proof fn drop_notice_arrives(
  before: [Host],
  after: [Host],
  packets: [Packet],
  packets_left: [Packet],
  packet: Packet,
) {
  spec id = packet.link.from

  require every x in 0..before.size { before[x].id == x }
  require safety.differ_only_at(before, after, id), has_heard_the_same(before[id], after[id])
  require every x in 0..before.size { owes(after[id], x) or not owes(before[id], x) }
  require every each in packets { each == packet or packets_left.has(each) }
  require packet.link.to < before.size, packet.body is :drop_notice(_)
  require if is_reminder(packet, before[id], before[packet.link.to])
      and is_on(before[packet.link.to]) {
    owes(after[id], packet.link.to)
  }

  claim if reports_flow(before, packets) { reports_flow(after, packets_left) }
}

// Whether a host has changed only in ways that it owes everyone a report of.
pub spec fn has_news(before: Host, after: Host) -> Bool {
  after.run == before.run
    and (after.phase == before.phase or (before.phase is :returning and after.phase is :available))
    and safety.forgets_nothing(before, after)
    and after.peers.size == before.peers.size
    and every x in 0..before.peers.size {
      heard(after, x) == heard(before, x)
        and combined(after, x) == combined(before, x)
        and seen_available(after, x) == seen_available(before, x)
        and is_confirmed_by(after, x) == is_confirmed_by(before, x)
        and (is_answered_by(after, x) == is_answered_by(before, x)
          or not has_all(before.record.retired, after.record.retired))
        and after.peers[x].posts_held == before.peers[x].posts_held
        and owes(after, x) == (owes(before, x) or heard(before, x) > noticed(before, x))
    }
}

// Such a change leaves nobody uninformed. A host that hears of a retirement forgets its fresh
// answers, but those came from hosts that have yet to hear of it, and that will then answer again.
pub proof fn host_has_news(
  before: [Host],
  after: [Host],
  history: History,
  packets: [Packet],
  id: Int,
) {
  require safety.is_safe(before, history), safety.differ_only_at(before, after, id)
  require after[id] == before[id] or has_news(before[id], after[id])
  claim if reports_flow(before, packets) { reports_flow(after, packets) }

  if reports_flow(before, packets) and has_news(before[id], after[id]) {
    prove safety.is_truthful(before[id], before)
    prove every a in 0..after.size {
      every b in 0..after.size { is_modest(after[a], after[b]) }
    }

    prove every a in 0..after.size {
      every b in 0..after.size {
        if greets(before[a], before[b], packets) { greets(after[a], after[b], packets) }
      }
    }

    prove every a in 0..after.size {
      if a != id and informs(before[a], before[id], packets) {
        informs(after[a], after[id], packets)
      }
    }
  }
}

// A host that stays as it is, but for what it learns, needs no more notices than it did.
pub proof fn notices_still_flow(before: [Host], after: [Host], packets: [Packet], id: Int) {
  require safety.differ_only_at(before, after, id), before[id].id == id
  require after[id].run == before[id].run,
    after[id].phase == before[id].phase,
    after[id].is_retired == before[id].is_retired
  require has_all(after[id].record.retired, before[id].record.retired)
  require every x: Int { noticed(after[id], x) >= noticed(before[id], x) }
  claim if notices_flow(before, packets) { notices_flow(after, packets) }
}

// Once its host knows what a notice says, the packet is no longer needed.
pub proof fn notice_is_spent(
  hosts: [Host],
  packets: [Packet],
  packets_left: [Packet],
  packet: Packet,
) {
  require every id in 0..hosts.size { hosts[id].id == id }
  require every each in packets { each == packet or packets_left.has(each) }
  require packet.link.to < hosts.size and match packet.body {
    :report(_) | :drop_notice(_) => true
    :crash_notice(run) => noticed(hosts[packet.link.to], packet.link.from) >= run
    :retirement_notice => safety.knows_retired(hosts[packet.link.to], packet.link.from)
  }

  claim if notices_flow(hosts, packets) { notices_flow(hosts, packets_left) }
}
