// The terms that the claims on a cluster and its steps are written in. None of this is compiled.
part of cluster

pub spec fn has_available_host(hosts: [Host]) -> Bool {
  any host in hosts { host.phase is :available }
}

spec fn holds(host: Host, receipt: Receipt) -> Bool {
  posts = copies.posts_from(host, receipt.host)
  receipt.position < posts.size and posts[receipt.position].text == receipt.text
}

spec fn is_kept(receipt: Receipt, hosts: [Host]) -> Bool {
  any host in hosts { not host.is_retired and holds(host, receipt) }
}

pub spec fn are_retired_alike(before: [Host], after: [Host]) -> Bool {
  after.size == before.size
    and every id in 0..before.size { after[id].is_retired == before[id].is_retired }
}

// Whether the same hosts are on, and each has taken as many posts from its own users.
pub spec fn same_hosts_on_and_posts_taken(before: [Host], after: [Host]) -> Bool {
  after.size == before.size and every id in 0..before.size {
    (after[id].phase is :off) == (before[id].phase is :off)
      and safety.posts(after[id], id) == safety.posts(before[id], id)
  }
}

spec fn is_genuine(packet: Packet, hosts: [Host], sent: [Report]) -> Bool {
  match packet.body {
    :report(report) => {
      sent.has(report)
        and report.from == packet.link.from
        and packet.link.from < hosts.size
        and report.run <= hosts[packet.link.from].run
    }
    :crash_notice(run) =>
      packet.link.from < hosts.size and run <= safety.ended(hosts[packet.link.from])
    :retirement_notice => packet.link.from < hosts.size and hosts[packet.link.from].is_retired
    :drop_notice(_) => true
  }
}

spec fn is_new(packet: Packet, hosts: [Host]) -> Bool {
  if packet.body is :report(report) {
    packet.link.from < hosts.size
      and hosts[packet.link.from].phase is not :off
      and report.run == hosts[packet.link.from].run
      and safety.is_snapshot(report, hosts[packet.link.from])
  }
}

spec fn is_settled(receipt: Receipt, facts: [Fact]) -> Bool {
  any fact in facts {
    fact.host == receipt.host and fact.joined == 1 and fact.posts == receipt.position + 1
  }
}

// Whether the link has lost all its reports and none of its notices, and the other links have just
// the packets that they had.
pub spec fn drops_just(link: Link, before: [Packet], after: [Packet]) -> Bool {
  every packet: Packet {
    if packet.link != link {
      after.has(packet) == before.has(packet)
    } else if packet.body is :report(_) {
      not after.has(packet)
    } else {
      after.has(packet) or not before.has(packet)
    }
  }
}

pub spec fn carries_reports(link: Link, packets: [Packet]) -> Bool {
  any packet in packets { packet.link == link and packet.body is :report(_) }
}
