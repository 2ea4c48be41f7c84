// Why a host with a fresh answer from every remaining one has all that survives. None of this is
// compiled.
//
// Take a fact that isn't lost. If the host that settled it has answered, it did so either after it
// stored the fact, and so sent it, or before, and then the asking host had to store it too.
// Otherwise the asker knows that host to be retired. Nothing arrives from a retired host, so when
// the last of those that the asker knows of was retired, the fact was already on some other disk.
// That host is its heir, and every answer of the heir's that knows of them all comes with the fact.
import ./host { Host, Report }
import ./record { HostId }
import ./safety { Fact, History, has_all, joined, knows, posts, tells }

pub spec fn is_lost(fact: Fact, hosts: [Host]) -> Bool {
  every x in 0..hosts.size { hosts[x].is_retired or not knows(hosts[x], fact) }
}

pub spec fn are_retired(ids: [HostId], hosts: [Host]) -> Bool {
  every id in ids { id < hosts.size and hosts[id].is_retired }
}

spec fn always_tells(x: Int, fact: Fact, gone: [HostId], sent: [Report]) -> Bool {
  every report in sent {
    if report.from == x and has_all(report.retired, gone) { tells(report, fact) }
  }
}

spec fn is_heir(x: Int, fact: Fact, gone: [HostId], hosts: [Host], sent: [Report]) -> Bool {
  0 <= x < hosts.size
    and not safety.is_among(x, gone)
    and knows(hosts[x], fact)
    and always_tells(x, fact, gone, sent)
}

spec fn outlasts(fact: Fact, gone: [HostId], hosts: [Host], sent: [Report]) -> Bool {
  if are_retired(gone, hosts) and safety.is_among(fact.host, gone) and not is_lost(fact, hosts) {
    any x in 0..hosts.size { is_heir(x, fact, gone, hosts, sent) }
  }
}

spec fn has_heirs(fact: Fact, hosts: [Host], sent: [Report]) -> Bool {
  every gone: List<HostId> { outlasts(fact, gone, hosts, sent) }
}

// A fact is about a join or about posts, so it can't be pieced together from two records.
pub spec fn is_kept_at_home(fact: Fact, hosts: [Host]) -> Bool {
  0 <= fact.host < hosts.size
    and knows(hosts[fact.host], fact)
    and (fact.joined == 1 or fact.posts == 0)
}

pub spec fn is_accounted_for(fact: Fact, hosts: [Host], sent: [Report]) -> Bool {
  is_kept_at_home(fact, hosts)
    and has_heirs(fact, hosts, sent)
    and (fact.given_up == 0 or is_lost(fact, hosts))
}

pub spec fn accounts_for_all(hosts: [Host], history: History) -> Bool {
  opaque
  every fact in history.facts { is_accounted_for(fact, hosts, history.sent) }
}

// Whether a host has learned nothing of the others that a remaining host couldn't have told it.
pub spec fn learns_only_from(source: Host, before: Host, after: Host) -> Bool {
  every x in 0..before.record.entries.size {
    x == before.id
      or (joined(after, x) <= joined(before, x) and posts(after, x) <= posts(before, x))
      or (not source.is_retired
        and joined(after, x) <= max(joined(before, x), joined(source, x))
        and posts(after, x) <= max(posts(before, x), posts(source, x)))
  }
}

pub spec fn is_step(before: [Host], after: [Host], id: Int, source: Int) -> Bool {
  safety.differ_only_at(before, after, id)
    and 0 <= source < before.size
    and before[id].id == id
    and before[id].record.entries.size == before.size
    and safety.forgets_nothing(before[id], after[id])
    and learns_only_from(before[source], before[id], after[id])
    and (after[id].is_retired or not before[id].is_retired)
}

proof fn fact_stays_accounted_for(
  before: [Host],
  after: [Host],
  sent: [Report],
  id: Int,
  source: Int,
  fact: Fact,
) {
  require is_step(before, after, id, source), is_accounted_for(fact, before, sent)
  require every report in sent { are_retired(report.retired, before) }
  require joined(before[id], fact.host) >= 1, joined(before[source], fact.host) >= 1
  claim is_accounted_for(fact, after, sent)

  // What's lost stays lost.
  prove if is_lost(fact, before) { is_lost(fact, after) }
  prove every gone: List<HostId> { outlasts(fact, gone, after, sent) } by {
    if are_retired(gone, after) and not are_retired(gone, before) {
      // This step retires the last of them, so no report knows of them all yet.
      prove safety.is_among(id, gone) and not before[id].is_retired
    }
  }
}

pub proof fn one_host_changes(
  before: [Host],
  after: [Host],
  history: History,
  id: Int,
  source: Int,
) {
  require is_step(before, after, id, source), accounts_for_all(before, history)
  require every report in history.sent { are_retired(report.retired, before) }
  require every x in 0..before.size {
    joined(before[id], x) >= 1 and joined(before[source], x) >= 1
  }

  claim accounts_for_all(after, history)

  prove every fact in history.facts { is_accounted_for(fact, after, history.sent) } by {
    fact_stays_accounted_for(before, after, history.sent, id, source, fact)
  }
}

pub proof fn report_is_sent(hosts: [Host], history: History, report: Report) {
  require accounts_for_all(hosts, history), report.from < hosts.size
  require safety.is_snapshot(report, hosts[report.from])
  claim accounts_for_all(hosts, History { ..history, sent: history.sent + [report] })
}

pub proof fn fact_is_settled(hosts: [Host], history: History, fact: Fact) {
  require accounts_for_all(hosts, history), is_kept_at_home(fact, hosts)
  require not hosts[fact.host].is_retired, fact.given_up == 0
  claim accounts_for_all(hosts, History { ..history, facts: history.facts + [fact] })
}

// The facts, with those that are lost given up from now on.
pub spec fn giving_up_lost(facts: [Fact], hosts: [Host]) -> [Fact] {
  facts.map(fact => if fact.given_up == 0 and is_lost(fact, hosts) {
    Fact { ..fact, given_up: facts.size }
  } else {
    fact
  })
}

pub proof fn lost_facts_are_given_up(hosts: [Host], history: History) {
  require accounts_for_all(hosts, history)
  claim accounts_for_all(hosts, History { ..history, facts: giving_up_lost(history.facts, hosts) })
}

// The argument at the top of this file.
pub proof fn fresh_answers_bring(hosts: [Host], history: History, id: Int, fact: Fact) {
  require safety.is_safe(hosts, history), 0 <= id < hosts.size, history.facts.has(fact)
  require hosts[id].phase is not :off, safety.has_fresh_answers(hosts[id])
  claim knows(hosts[id], fact) or is_lost(fact, hosts)

  host = hosts[id]
  gone = host.record.retired
  prove safety.is_sound_host(host, hosts, history)
  if safety.is_among(fact.host, gone) {
    // The fact's heir is this host, or one that has answered it.
    prove outlasts(fact, gone, hosts, history.sent)
  } else {
    prove fact.host == id or safety.has_fresh_confirmation(host, history.sent, fact.host)
  }
}
