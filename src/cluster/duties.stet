// The step that a host takes by itself: doing the next of its duties.
part of cluster

// Has a host do its next duty, if it has one, and returns what that was.
pub fn Cluster.work(edit self, id: HostId) -> Duty? {
  // Each acknowledgment leaves a receipt, and so is covered by the claims on the cluster.
  claim @receipts.size == old @receipts.size + if result == :acknowledge { 1 } else { 0 }

  // A post is acknowledged only once it's stored by every host that the record lists.
  claim if result == :acknowledge {
    @receipts.last() is some(receipt) and receipt.host == id and every other, host in @hosts {
      if safety.lists(@hosts[id], other) { holds(host, receipt) }
    }
  }

  // A host stops only when it has nothing left to do.
  claim if result is none { rest.is_idle(@hosts[id]) }

  // No other host changes, and this one's phase changes only if it becomes available.
  claim safety.differ_only_at(old @hosts, @hosts, id)
  claim if result == :become_available {
    (old @hosts)[id].phase is :returning and @hosts[id].phase is :available
  } else {
    @hosts[id].phase == (old @hosts)[id].phase
  }

  // A report that has just been sent makes the earlier ones on its link needless.
  claim if result is some(:report_to(_)) and reports_flow(old @hosts, old @in_flight) {
    @in_flight.last() is some(packet) and progress.is_latest(packet, @hosts)
  }

  duty = try @hosts[id].next_duty()
  match duty {
    :join => @join(id)
    :become_available => @make_available(id)
    :mourn(other) => @mourn(id, other)
    :acknowledge => @acknowledge(id)
    :report_to(other) => @send_report(Link { from: id, to: other })
  }

  duty
}

fn Cluster.join(edit self, id: HostId) {
  @hosts[id].join()
  proof progress.host_has_news(old @hosts, @hosts, @history, @in_flight, id)
  proof safety.one_host_changes(old @hosts, @hosts, @history, id)
}

fn Cluster.make_available(edit self, id: HostId) {
  proved require id < @hosts.size and @hosts[id].may_become_available()

  spec asked_everyone = safety.lists_retired(@hosts[id])
  spec survivor = if asked_everyone {
    Survivor { host: id, run: @hosts[id].run }
  } else {
    @survivor
  }

  spec kept = if asked_everyone {
    retirement.giving_up_lost(@history.facts, @hosts)
  } else {
    @history.facts
  }

  spec history = History {
    ..@history,
    facts: kept + [safety.join_fact(@hosts[id], survivor, asked_everyone)],
  }

  prove safety.is_ready(@hosts, history, id, survivor) by {
    if asked_everyone {
      safety.common_join_is_settled(@hosts, @history, id, survivor)
    } else {
      safety.join_is_settled(@hosts, @history, id, survivor)
    }
  }

  @history = proof_only(history)
  @survivor = proof_only(survivor)
  @hosts[id].become_available()
  proof progress.host_has_news(old @hosts, @hosts, @history, @in_flight, id)
  proof safety.one_host_changes(old @hosts, @hosts, @history, id)
  prove every receipt in @receipts { is_settled(receipt, @history.facts) }
  prove every receipt in @receipts { holds(@hosts[id], receipt) or @lost.has(receipt) } by {
    kept_post_is_held(@hosts, @history, id, receipt)
  }
}

fn Cluster.mourn(edit self, id: HostId, other: HostId) {
  proved require id < @hosts.size and other < @hosts.size and @hosts[id].should_mourn(other)

  @hosts[id].mourn(other)
  proof progress.host_has_news(old @hosts, @hosts, @history, @in_flight, id)
  @survivor = proof_only(Survivor { host: id, run: @hosts[id].run })
  proof safety.one_host_changes(old @hosts, @hosts, @history, id)
}

fn Cluster.acknowledge(edit self, id: HostId) {
  proved require id < @hosts.size and @hosts[id].may_acknowledge()
  claim @receipts.last() is some(receipt) and receipt.host == id and every other, host in @hosts {
    if safety.lists(@hosts[id], other) { holds(host, receipt) }
  }

  spec fact = Fact {
    host: id,
    joined: 1,
    posts: @hosts[id].next_to_acknowledge + 1,
    witness: id,
    witness_run: @hosts[id].run,
    is_common: false,
    given_up: 0,
  }

  proof safety.fact_is_settled(@hosts, @history, id, fact)
  @history = proof_only(History { ..@history, facts: @history.facts + [fact] })
  @receipts.push(@hosts[id].acknowledge())
  proof safety.one_host_changes(old @hosts, @hosts, @history, id)
}

fn Cluster.send_report(edit self, link: Link) {
  proved require link.from < @hosts.size and @hosts[link.from].phase is not :off
  claim if reports_flow(old @hosts, old @in_flight) {
    @in_flight.last() is some(packet) and progress.is_latest(packet, @hosts)
  }

  Link { from, to } = link
  report = @hosts[from].report_to(to)
  prove if reports_flow(old @hosts, old @in_flight) {
    progress.is_modest((old @hosts)[from], (old @hosts)[to])
  }

  prove if reports_flow(old @hosts, old @in_flight) {
    progress.is_latest(Packet { link, body: :report(report) }, @hosts)
  }

  proof safety.one_host_changes(old @hosts, @hosts, @history, from)
  proof safety.report_is_sent(@hosts, @history, report)
  @history = proof_only(History { ..@history, sent: @history.sent + [report] })
  packet = Packet { link, body: :report(report) }
  proof progress.report_is_sent(old @hosts, @hosts, @in_flight, packet)
  @in_flight.push(packet)
}
