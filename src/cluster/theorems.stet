// What follows from the claims on a cluster. README.md relies on these, so each is needed even if
// no other proof calls it. None of this is compiled.
part of cluster

// The board that an available host shows has every acknowledged post that isn't lost, under the
// host that took it.
pub proof fn every_receipt_can_be_read(cluster: Cluster, id: HostId, receipt: Receipt) {
  require id < cluster.hosts.size and cluster.hosts[id].phase is :available
  require cluster.receipts.has(receipt), not cluster.lost.has(receipt)
  claim if cluster.hosts[id].record.board() returns board {
    any (origin, post) in board { origin == receipt.host and post.text == receipt.text }
  }
}

// So if nobody is retired, no post is lost, and no host asks any but those that it lists.
pub proof fn only_retiring_does_harm(cluster: Cluster) {
  claim every receipt in cluster.lost {
    receipt.host < cluster.hosts.size and cluster.hosts[receipt.host].is_retired
  }

  claim every host in cluster.hosts { retirement.are_retired(host.record.retired, cluster.hosts) }
}

// A returning host that has nothing left to do names at least one host to wait for.
pub proof fn every_wait_names_a_host(cluster: Cluster, id: HostId) {
  require id < cluster.hosts.size and cluster.hosts[id].phase is :returning
  require cluster.hosts[id].next_duty() is none
  claim if cluster.hosts[id].awaited() returns named { not named.is_empty() }

  rest.needs_an_answer(cluster.hosts, cluster.history, cluster.survivor, id)
}

// Whether every packet that was needed has arrived, and no host has anything left to do.
pub spec fn is_at_rest(cluster: Cluster) -> Bool {
  cluster.in_flight.is_empty()
    and notices_flow(cluster.hosts, cluster.in_flight)
    and reports_flow(cluster.hosts, cluster.in_flight)
    and rest.are_idle(cluster.hosts)
}

// If the board is open, every host that's on is available, holds all the posts that the others do,
// and has acknowledged its own. If it's closed, each needs the answer of a remaining host that's
// off.
pub proof fn nobody_is_stuck_at_rest(cluster: Cluster) {
  require is_at_rest(cluster)
  claim rest.nobody_is_stuck(cluster.hosts)

  // With nothing on its way, the hosts that are on know all that they need of each other.
  rest.all_news_is_in(cluster.hosts, cluster.history)
  rest.waits_have_ended(cluster.hosts, cluster.history, cluster.survivor)
}

// With every remaining host on, the board is open. A simulation always has one that remains.
pub proof fn remaining_hosts_open_the_board(cluster: Cluster) {
  require is_at_rest(cluster), any host in cluster.hosts { not host.is_retired }
  require every host in cluster.hosts { host.is_retired or host.phase is not :off }
  claim every host in cluster.hosts { host.is_retired or host.phase is :available }

  nobody_is_stuck_at_rest(cluster)
}

// A wait that's left names only remaining hosts that are off, so there's always one to switch on.
pub proof fn a_wait_at_rest_names_absent_hosts(cluster: Cluster, id: HostId) {
  require is_at_rest(cluster), id < cluster.hosts.size, cluster.hosts[id].phase is :returning
  claim if cluster.hosts[id].awaited() returns named {
    not named.is_empty() and every other in named {
      cluster.hosts[other].phase is :off and not cluster.hosts[other].is_retired
    }
  }

  rest.all_news_is_in(cluster.hosts, cluster.history)
  nobody_is_stuck_at_rest(cluster)
}
