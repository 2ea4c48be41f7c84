// Why an available host always holds every acknowledged post. None of this is compiled.
//
// A fact is settled when a host becomes available or acknowledges a post. Each fact has a witness:
// a run that had stored it, that was once available, and that nobody had outlived by then.
//
// Take a returning host that has been confirmed by everyone in its record, and suppose that it
// knows all the facts before some fact. Then it knows that the witness joined, as that's an earlier
// fact. If its record mourns the witness, the mourner knew the fact, and the record came with it.
// Otherwise the witness has confirmed this host, either after it stored the fact, and so sent it,
// or before, and then this host had to store the fact too. So it knows them all.
import ./host { Host, Report }

// That a host joined in this run or a later one, and that it has written at least so many posts.
pub spec data Fact { host: Int, joined: Int, posts: Int, witness: Int, witness_run: Int }

pub spec data History {
  sent: List<Report>,  // Every report, in the order that it was sent.
  facts: List<Fact>,   // In the order that they were settled.
}

// The parts of a record, as a host has it and as a report has it.
pub spec fn joined(host: Host, x: Int) -> Int {
  if 0 <= x < host.record.entries.size { host.record.entries[x].joined } else { 0 }
}

pub spec fn mourned(host: Host, x: Int) -> Int {
  if 0 <= x < host.record.entries.size { host.record.entries[x].mourned } else { 0 }
}

pub spec fn posts(host: Host, x: Int) -> Int {
  if 0 <= x < host.record.entries.size { host.record.entries[x].posts.size } else { 0 }
}

pub spec fn says_joined(report: Report, x: Int) -> Int {
  if 0 <= x < report.updates.size { report.updates[x].joined } else { 0 }
}

pub spec fn says_mourned(report: Report, x: Int) -> Int {
  if 0 <= x < report.updates.size { report.updates[x].mourned } else { 0 }
}

pub spec fn says_posts(report: Report, x: Int) -> Int {
  if 0 <= x < report.updates.size {
    report.updates[x].skipped + report.updates[x].posts.size
  } else {
    0
  }
}

// What a host has heard of another.
pub spec fn is_confirmed_by(host: Host, x: Int) -> Bool {
  0 <= x < host.peers.size and host.peers[x].has_confirmed
}

pub spec fn noticed(host: Host, x: Int) -> Int {
  if 0 <= x < host.peers.size { host.peers[x].ended_run } else { 0 }
}

pub spec fn own_posts_at(host: Host, x: Int) -> Int {
  if 0 <= x < host.peers.size { host.peers[x].posts_held.get(host.id) else 0 } else { 0 }
}

pub spec fn ended(host: Host) -> Int {
  if host.phase is :off { host.run } else { host.run - 1 }
}

pub spec fn knows(host: Host, fact: Fact) -> Bool {
  joined(host, fact.host) >= fact.joined and posts(host, fact.host) >= fact.posts
}

pub spec fn knows_all(host: Host, facts: [Fact]) -> Bool {
  every fact in facts { knows(host, fact) }
}

spec fn tells(report: Report, fact: Fact) -> Bool {
  says_joined(report, fact.host) >= fact.joined and says_posts(report, fact.host) >= fact.posts
}

pub spec fn includes(host: Host, report: Report) -> Bool {
  every x in 0..report.updates.size {
    says_joined(report, x) <= joined(host, x)
      and says_mourned(report, x) <= mourned(host, x)
      and says_posts(report, x) <= posts(host, x)
  }
}

// Whether the run was a first one, or one of the first `count` facts is that it became available.
pub spec fn has_served(facts: [Fact], count: Int, host: Int, run: Int) -> Bool {
  run == 1 or any at in 0..facts.size {
    at < count and facts[at].host == host and facts[at].joined == run
  }
}

pub spec fn has_confirmation(host: Host, sent: [Report], x: Int) -> Bool {
  any report in sent {
    report.from == x and says_joined(report, host.id) == host.run and includes(host, report)
  }
}

// A host believes nothing that's false.
pub spec fn is_truthful(host: Host, hosts: [Host]) -> Bool {
  host.record.entries.size == hosts.size
    and host.peers.size == hosts.size
    and every x in 0..hosts.size {
      1 <= joined(host, x) <= hosts[x].run
        and mourned(host, x) <= ended(hosts[x])
        and noticed(host, x) <= ended(hosts[x])
        and own_posts_at(host, x) <= posts(hosts[x], host.id)
    }
}

pub spec fn is_confirmed_truly(host: Host, sent: [Report]) -> Bool {
  every x in 0..host.peers.size {
    if is_confirmed_by(host, x) { has_confirmation(host, sent, x) }
  }
}

pub spec fn is_informed(host: Host, facts: [Fact]) -> Bool {
  every fact in facts {
    if host.phase is :available
        or host.id == fact.witness
        or mourned(host, fact.witness) >= fact.witness_run {
      knows(host, fact)
    }
  }
}

pub spec fn is_sound_host(host: Host, hosts: [Host], history: History) -> Bool {
  is_truthful(host, hosts)
    and is_confirmed_truly(host, history.sent)
    and is_informed(host, history.facts)
    and if host.phase is :available {
      has_served(history.facts, history.facts.size, host.id, host.run)
    }
}

spec fn passes_on(report: Report, fact: Fact, hosts: [Host]) -> Bool {
  tells(report, fact)
    or (says_mourned(report, fact.witness) < fact.witness_run and every b in 0..hosts.size {
      if report.from == fact.witness
          and hosts[b].phase is not :off
          and says_joined(report, b) == hosts[b].run {
        knows(hosts[b], fact)
      }
    })
}

spec fn is_sound_report(report: Report, hosts: [Host], facts: [Fact]) -> Bool {
  report.from < hosts.size
    and report.updates.size == hosts.size
    and includes(hosts[report.from], report)
    and every fact in facts { passes_on(report, fact, hosts) }
}

spec fn is_in_order(sent: [Report], host_count: Int) -> Bool {
  every j in 0..sent.size {
    every i in 0..j {
      if sent[i].from == sent[j].from {
        every x in 0..host_count { says_joined(sent[i], x) <= says_joined(sent[j], x) }
      }
    }
  }
}

spec fn has_witnesses(facts: [Fact], host_count: Int) -> Bool {
  every at, fact in facts {
    0 <= fact.host < host_count
      and 0 <= fact.witness < host_count
      and has_served(facts, at, fact.witness, fact.witness_run)
  }
}

pub spec fn is_safe(hosts: [Host], history: History) -> Bool {
  (every id in 0..hosts.size {
    hosts[id].id == id and is_sound_host(hosts[id], hosts, history)
  })
    and (every report in history.sent { is_sound_report(report, hosts, history.facts) })
    and is_in_order(history.sent, hosts.size)
    and has_witnesses(history.facts, hosts.size)
}

// A run that was available, and that nobody has outlived. After an outage, it went down last.
pub spec data Survivor { host: Int, run: Int }

pub spec fn is_survivor(survivor: Survivor, hosts: [Host], facts: [Fact]) -> Bool {
  0 <= survivor.host < hosts.size
    and has_served(facts, facts.size, survivor.host, survivor.run)
    and every host in hosts { mourned(host, survivor.host) < survivor.run }
}

pub spec fn lists(host: Host, x: Int) -> Bool { joined(host, x) > mourned(host, x) }

pub spec fn has_all_answers(host: Host) -> Bool {
  every x in 0..host.peers.size {
    x == host.id or not lists(host, x) or is_confirmed_by(host, x)
  }
}

// The argument at the top of this file.
pub proof fn answers_bring_every_fact(hosts: [Host], history: History, id: Int, count: Int) {
  require is_safe(hosts, history), 0 <= id < hosts.size, 0 <= count <= history.facts.size
  require hosts[id].phase is not :off, has_all_answers(hosts[id])
  decreases count
  claim every at in 0..count { knows(hosts[id], history.facts[at]) }

  if count > 0 {
    answers_bring_every_fact(hosts, history, id, count - 1)
    fact = history.facts[count - 1]

    // The witness joined by an earlier fact, so the host either lists it or mourns it.
    prove joined(hosts[id], fact.witness) >= fact.witness_run
  }
}

// Whether the two lists differ in no host but this one.
pub spec fn differ_only_at(before: [Host], after: [Host], id: Int) -> Bool {
  0 <= id < before.size
    and after.size == before.size
    and after[id].id == id
    and every other in 0..before.size { other == id or after[other] == before[other] }
}

pub spec fn forgets_nothing(before: Host, after: Host) -> Bool {
  after.record.entries.size == before.record.entries.size
    and every x in 0..before.record.entries.size {
      joined(before, x) <= joined(after, x)
        and mourned(before, x) <= mourned(after, x)
        and posts(before, x) <= posts(after, x)
    }
}

// A step that settles no fact and sends nothing only has to leave its own host sound.
pub proof fn one_host_changes(before: [Host], after: [Host], history: History, id: Int) {
  require is_safe(before, history), differ_only_at(before, after, id)
  require forgets_nothing(before[id], after[id]), is_sound_host(after[id], after, history)
  require before[id].run <= after[id].run, ended(before[id]) <= ended(after[id])
  claim is_safe(after, history)
}

pub spec fn is_snapshot(report: Report, host: Host) -> Bool {
  report.from == host.id
    and report.updates.size == host.record.entries.size
    and every x in 0..report.updates.size {
      says_joined(report, x) == joined(host, x)
        and says_mourned(report, x) == mourned(host, x)
        and says_posts(report, x) == posts(host, x)
    }
}

pub proof fn report_is_sent(hosts: [Host], history: History, report: Report) {
  require is_safe(hosts, history), report.from < hosts.size, is_snapshot(report, hosts[report.from])
  claim is_safe(hosts, History { ..history, sent: history.sent + [report] })
}

// Whether everyone that a host lists has stored the fact, as has the host itself.
pub spec fn is_stored_by_listed(fact: Fact, hosts: [Host], host: Host) -> Bool {
  every x in 0..hosts.size {
    if x == host.id or lists(host, x) { knows(hosts[x], fact) }
  }
}

// Whether the witness, before it stored the fact, reported no join that the host hasn't heard of.
pub spec fn has_heard_witness(host: Host, fact: Fact, sent: [Report]) -> Bool {
  every report in sent {
    if report.from == fact.witness and not tells(report, fact) {
      every x in 0..report.updates.size { says_joined(report, x) <= joined(host, x) }
    }
  }
}

pub proof fn fact_is_settled(hosts: [Host], history: History, id: Int, fact: Fact) {
  require is_safe(hosts, history), 0 <= id < hosts.size, fact.host == id
  require is_survivor(Survivor { host: fact.witness, run: fact.witness_run }, hosts, history.facts)
  require knows_all(hosts[id], history.facts), is_stored_by_listed(fact, hosts, hosts[id])
  require has_heard_witness(hosts[id], fact, history.sent)
  claim is_safe(hosts, History { ..history, facts: history.facts + [fact] })
}

// A returning host's join is settled once it has every answer. The survivor is the witness.
pub proof fn join_is_settled(hosts: [Host], history: History, id: Int, fact: Fact) {
  require is_safe(hosts, history), 0 <= id < hosts.size
  require hosts[id].phase is not :off, has_all_answers(hosts[id])
  require fact.host == id, fact.joined == hosts[id].run == joined(hosts[id], id), fact.posts == 0
  require is_survivor(Survivor { host: fact.witness, run: fact.witness_run }, hosts, history.facts)
  claim is_safe(hosts, History { ..history, facts: history.facts + [fact] })
  claim knows_all(hosts[id], history.facts + [fact])

  host = hosts[id]
  answers_bring_every_fact(hosts, history, id, history.facts.size)
  prove is_sound_host(host, hosts, history)
  prove lists(host, fact.witness)

  // Each confirmation shows that its host stored the join.
  prove is_stored_by_listed(fact, hosts, host)
  prove has_heard_witness(host, fact, history.sent)

  // From here, a join is settled just as a post is.
  fact_is_settled(hosts, history, id, fact)
}

// Whether a host's record and peers are what `Host.receive_report` may leave.
pub spec fn has_received(before: Host, after: Host, report: Report) -> Bool {
  after.run == before.run
    and after.phase == before.phase
    and after.peers.size == before.peers.size
    and forgets_nothing(before, after)
    and (after.record == before.record or includes(after, report))
    and every x in 0..before.peers.size {
      joined(after, x) <= max(joined(before, x), says_joined(report, x))
        and mourned(after, x) <= max(mourned(before, x), says_mourned(report, x))
        and noticed(after, x) == noticed(before, x)
        and (own_posts_at(after, x) == own_posts_at(before, x)
          or (x == report.from and own_posts_at(after, x) == says_posts(report, before.id)))
        and (is_confirmed_by(after, x) == is_confirmed_by(before, x)
          or (x == report.from
            and says_joined(report, before.id) == before.run
            and includes(after, report)))
    }
}

pub proof fn report_arrives(
  before: [Host],
  after: [Host],
  history: History,
  id: Int,
  report: Report,
) {
  require is_safe(before, history), differ_only_at(before, after, id)
  require history.sent.has(report), has_received(before[id], after[id], report)
  claim is_safe(after, history)

  prove is_sound_report(report, before, history.facts)
  prove is_confirmed_truly(after[id], history.sent)

  one_host_changes(before, after, history, id)
}
