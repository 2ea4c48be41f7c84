// Private lemmas about receipts, for the proofs of a cluster's steps. None of this is compiled.
part of cluster

// Whether the post is at the host that took it, which every other copy of it matches.
spec fn is_original(receipt: Receipt, hosts: [Host]) -> Bool {
  receipt.host < hosts.size
    and holds(hosts[receipt.host], receipt)
    and every host in hosts { copies.has_true_copies(host, hosts) }
}

proof fn counting_posts_is_enough(hosts: [Host], receipt: Receipt) {
  require is_original(receipt, hosts)
  claim every x in 0..hosts.size {
    holds(hosts[x], receipt) == (receipt.position < safety.posts(hosts[x], receipt.host))
  }
}

proof fn lost_post_stays_lost(
  before: [Host],
  after: [Host],
  history: History,
  id: Int,
  report: Report,
  receipt: Receipt,
) {
  require safety.is_safe(before, history), safety.differ_only_at(before, after, id)
  require history.sent.has(report), report.from < before.size, not before[report.from].is_retired
  require safety.has_received(before[id], after[id], report)
  require is_original(receipt, before), not is_kept(receipt, before)
  claim not is_kept(receipt, after)

  counting_posts_is_enough(before, receipt)
}

proof fn kept_post_is_held(hosts: [Host], history: History, id: Int, receipt: Receipt) {
  require safety.is_safe(hosts, history), 0 <= id < hosts.size, hosts[id].phase is :available
  require is_original(receipt, hosts), is_settled(receipt, history.facts)
  claim holds(hosts[id], receipt) or not is_kept(receipt, hosts)
}
