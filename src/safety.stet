// Why an available host always holds every acknowledged post that isn't lost. None of this is
// compiled.
//
// A fact is settled when a host becomes available or acknowledges a post. Each fact has a witness:
// a run that had stored it, that was once available, and that nobody had outlived by then.
//
// Take a returning host that has been confirmed by everyone in its record, and suppose that it
// knows all the facts before some fact. Then it knows that the witness joined, as that's an earlier
// fact. If its record mourns the witness, the mourner knew the fact, and the record came with it.
// Otherwise the witness has confirmed this host, either after it stored the fact, and so sent it,
// or before, and then this host had to store the fact too. So it knows them all.
//
// A host that has asked everyone instead knows every fact that isn't lost (src/retirement.stet). As
// it becomes available, the lost ones are given up. Its join needs no earlier witness, since every
// remaining host has stored it. The argument above then has one more case: a mourner may not have
// known a fact, as it had been given up. But then its record has all that was left at a later
// point, and the argument goes on from there.
import ./host { Host, Report }
import ./record { HostId }
import ./retirement { accounts_for_all, are_retired, giving_up_lost, is_lost }

// That a host joined in this run or a later one, and that it has written at least so many posts.
pub spec data Fact {
  host: Int,
  joined: Int,
  posts: Int,
  witness: Int,
  witness_run: Int,
  is_common: Bool,  // Every remaining host had stored it when it was settled.
  given_up: Int,    // How many facts there were when it was given up, or 0 if it hasn't been.
}

pub spec data History {
  sent: List<Report>,  // Every report, in the order that it was sent.
  facts: List<Fact>,   // In the order that they were settled.
}

// The parts of a record, as a host has it and as a report has it.
pub spec fn joined(host: Host, x: Int) -> Int {
  if 0 <= x < host.record.entries.size { host.record.entries[x].joined } else { 0 }
}

pub spec fn mourned(host: Host, x: Int) -> Int {
  if 0 <= x < host.record.entries.size { host.record.entries[x].mourned } else { 0 }
}

pub spec fn posts(host: Host, x: Int) -> Int {
  if 0 <= x < host.record.entries.size { host.record.entries[x].posts.size } else { 0 }
}

pub spec fn says_joined(report: Report, x: Int) -> Int {
  if 0 <= x < report.updates.size { report.updates[x].joined } else { 0 }
}

pub spec fn says_mourned(report: Report, x: Int) -> Int {
  if 0 <= x < report.updates.size { report.updates[x].mourned } else { 0 }
}

pub spec fn says_posts(report: Report, x: Int) -> Int {
  if 0 <= x < report.updates.size {
    report.updates[x].skipped + report.updates[x].posts.size
  } else {
    0
  }
}

pub spec fn is_among(x: Int, ids: [HostId]) -> Bool {
  any id in ids { id == x }
}

pub spec fn has_all(ids: [HostId], others: [HostId]) -> Bool {
  every other in others { ids.has(other) }
}

pub spec fn knows_retired(host: Host, x: Int) -> Bool { is_among(x, host.record.retired) }

// What a host has heard of another.
pub spec fn is_answered_by(host: Host, x: Int) -> Bool {
  0 <= x < host.peers.size and host.peers[x].has_fresh_answer
}

pub spec fn is_confirmed_by(host: Host, x: Int) -> Bool {
  0 <= x < host.peers.size and host.peers[x].has_confirmed
}

pub spec fn noticed(host: Host, x: Int) -> Int {
  if 0 <= x < host.peers.size { host.peers[x].noticed_run } else { 0 }
}

pub spec fn own_posts_at(host: Host, x: Int) -> Int {
  if 0 <= x < host.peers.size { host.peers[x].posts_held.get(host.id) else 0 } else { 0 }
}

pub spec fn ended(host: Host) -> Int {
  if host.phase is :off { host.run } else { host.run - 1 }
}

pub spec fn knows(host: Host, fact: Fact) -> Bool {
  joined(host, fact.host) >= fact.joined and posts(host, fact.host) >= fact.posts
}

pub spec fn knows_all(host: Host, facts: [Fact]) -> Bool {
  every fact in facts { knows(host, fact) or fact.given_up > 0 }
}

// Whether the host knows the first `count` facts, apart from those that were given up by then.
pub spec fn knows_first(host: Host, facts: [Fact], count: Int) -> Bool {
  every at, fact in facts {
    at >= count or knows(host, fact) or 0 < fact.given_up <= count
  }
}

// Whether the host knows all that was left at some point after this fact was settled.
spec fn knows_past(host: Host, facts: [Fact], at: Int) -> Bool {
  opaque
  any count in at + 1..=facts.size { knows_first(host, facts, count) }
}

pub spec fn tells(report: Report, fact: Fact) -> Bool {
  says_joined(report, fact.host) >= fact.joined and says_posts(report, fact.host) >= fact.posts
}

spec fn tells_first(report: Report, facts: [Fact], count: Int) -> Bool {
  every at, fact in facts {
    at >= count or tells(report, fact) or 0 < fact.given_up <= count
  }
}

spec fn tells_past(report: Report, facts: [Fact], at: Int) -> Bool {
  opaque
  any count in at + 1..=facts.size { tells_first(report, facts, count) }
}

pub spec fn includes(host: Host, report: Report) -> Bool {
  has_all(host.record.retired, report.retired) and every x in 0..report.updates.size {
    says_joined(report, x) <= joined(host, x)
      and says_mourned(report, x) <= mourned(host, x)
      and says_posts(report, x) <= posts(host, x)
  }
}

// Whether the run was a first one, or one of the first `count` facts is that it became available,
// and hadn't been given up by then.
pub spec fn has_served(facts: [Fact], count: Int, host: Int, run: Int) -> Bool {
  run == 1 or any at in 0..facts.size {
    at < count
      and facts[at].host == host
      and facts[at].joined == run
      and not 0 < facts[at].given_up <= count
  }
}

pub spec fn has_confirmation(host: Host, sent: [Report], x: Int) -> Bool {
  any report in sent {
    report.from == x and says_joined(report, host.id) == host.run and includes(host, report)
  }
}

pub spec fn has_fresh_confirmation(host: Host, sent: [Report], x: Int) -> Bool {
  any report in sent {
    report.from == x
      and says_joined(report, host.id) == host.run
      and includes(host, report)
      and has_all(report.retired, host.record.retired)
  }
}

// A host believes nothing that's false.
pub spec fn is_truthful(host: Host, hosts: [Host]) -> Bool {
  host.record.entries.size == hosts.size
    and host.peers.size == hosts.size
    and are_retired(host.record.retired, hosts)
    and every x in 0..hosts.size {
      1 <= joined(host, x) <= hosts[x].run
        and mourned(host, x) <= ended(hosts[x])
        and noticed(host, x) <= ended(hosts[x])
        and own_posts_at(host, x) <= posts(hosts[x], host.id)
    }
}

pub spec fn is_confirmed_truly(host: Host, sent: [Report]) -> Bool {
  every x in 0..host.peers.size {
    if is_confirmed_by(host, x) { has_confirmation(host, sent, x) }
  }
}

pub spec fn is_answered_truly(host: Host, sent: [Report]) -> Bool {
  every x in 0..host.peers.size {
    if is_answered_by(host, x) { has_fresh_confirmation(host, sent, x) }
  }
}

pub spec fn is_informed(host: Host, facts: [Fact]) -> Bool {
  every fact in facts {
    if (host.phase is :available and fact.given_up == 0)
        or host.id == fact.witness
        or (fact.is_common and not host.is_retired) {
      knows(host, fact)
    }
  }
}

// Whoever learns that a fact's witness was outlived also learns what its mourner knew.
pub spec fn has_inherited(host: Host, facts: [Fact]) -> Bool {
  every at, fact in facts {
    mourned(host, fact.witness) < fact.witness_run
      or knows(host, fact)
      or knows_past(host, facts, at)
  }
}

spec fn bequeaths(report: Report, facts: [Fact]) -> Bool {
  every at, fact in facts {
    says_mourned(report, fact.witness) < fact.witness_run
      or tells(report, fact)
      or tells_past(report, facts, at)
  }
}

pub spec fn is_sound_host(host: Host, hosts: [Host], history: History) -> Bool {
  is_truthful(host, hosts)
    and is_confirmed_truly(host, history.sent)
    and is_answered_truly(host, history.sent)
    and is_informed(host, history.facts)
    and (host.phase is :off or not host.is_retired)
    and if host.phase is :available {
      has_served(history.facts, history.facts.size, host.id, host.run)
    }
}

spec fn passes_on(report: Report, fact: Fact, hosts: [Host]) -> Bool {
  tells(report, fact)
    or (every b in 0..hosts.size {
      if (report.from == fact.witness or report.from == fact.host)
          and hosts[b].phase is not :off
          and says_joined(report, b) == hosts[b].run {
        knows(hosts[b], fact)
      }
    })
}

spec fn is_sound_report(report: Report, hosts: [Host], facts: [Fact]) -> Bool {
  report.from < hosts.size
    and report.updates.size == hosts.size
    and includes(hosts[report.from], report)
    and every fact in facts { passes_on(report, fact, hosts) }
}

spec fn is_in_order(sent: [Report], host_count: Int) -> Bool {
  every j in 0..sent.size {
    every i in 0..j {
      if sent[i].from == sent[j].from {
        every x in 0..host_count { says_joined(sent[i], x) <= says_joined(sent[j], x) }
      }
    }
  }
}

spec fn has_witnesses(facts: [Fact], host_count: Int) -> Bool {
  every at, fact in facts {
    0 <= fact.host < host_count
      and 0 <= fact.witness < host_count
      and 0 <= fact.given_up <= facts.size
      and (fact.is_common or has_served(facts, at, fact.witness, fact.witness_run))
  }
}

spec fn is_handed_down(hosts: [Host], history: History) -> Bool {
  opaque
  (every id in 0..hosts.size { has_inherited(hosts[id], history.facts) })
    and every report in history.sent { bequeaths(report, history.facts) }
}

pub spec fn is_safe(hosts: [Host], history: History) -> Bool {
  (every id in 0..hosts.size {
    hosts[id].id == id and is_sound_host(hosts[id], hosts, history)
  })
    and (every report in history.sent { is_sound_report(report, hosts, history.facts) })
    and is_in_order(history.sent, hosts.size)
    and has_witnesses(history.facts, hosts.size)
    and is_handed_down(hosts, history)
    and accounts_for_all(hosts, history)
}

// A run that was available, and that nobody has outlived. After an outage, it went down last.
pub spec data Survivor { host: Int, run: Int }

pub spec fn is_survivor(survivor: Survivor, hosts: [Host], facts: [Fact]) -> Bool {
  0 <= survivor.host < hosts.size
    and has_served(facts, facts.size, survivor.host, survivor.run)
    and every host in hosts { mourned(host, survivor.host) < survivor.run }
}

pub spec fn lists(host: Host, x: Int) -> Bool { joined(host, x) > mourned(host, x) }

pub spec fn lists_retired(host: Host) -> Bool {
  any x in host.record.retired { lists(host, x) }
}

pub spec fn has_fresh_answers(host: Host) -> Bool {
  every x in 0..host.peers.size {
    x == host.id or knows_retired(host, x) or is_answered_by(host, x)
  }
}

pub spec fn has_all_answers(host: Host) -> Bool {
  if lists_retired(host) { has_fresh_answers(host) } else { has_listed_answers(host) }
}

pub spec fn has_listed_answers(host: Host) -> Bool {
  every x in 0..host.peers.size {
    x == host.id or not lists(host, x) or is_confirmed_by(host, x)
  }
}

// The argument at the top of this file.
pub proof fn answers_bring_every_fact(hosts: [Host], history: History, id: Int, count: Int) {
  require is_safe(hosts, history), 0 <= id < hosts.size, 0 <= count <= history.facts.size
  require hosts[id].phase is not :off, has_listed_answers(hosts[id])
  require knows_first(hosts[id], history.facts, count)
  decreases history.facts.size - count
  claim knows_all(hosts[id], history.facts)

  (host, facts) = (hosts[id], history.facts)
  if count < facts.size {
    fact = facts[count]

    // The witness joined by an earlier fact, so the host either lists it or mourns it.
    prove fact.is_common or joined(host, fact.witness) >= fact.witness_run
    prove knows(host, fact) or knows_past(host, facts, count)
    if knows(host, fact) {
      answers_bring_every_fact(hosts, history, id, count + 1)
    } else {
      prove every later in count + 1..=facts.size {
        if knows_first(host, facts, later) { knows_all(host, facts) }
      } by {
        answers_bring_every_fact(hosts, history, id, later)
      }
    }
  }
}

// Whether the two lists differ in no host but this one.
pub spec fn differ_only_at(before: [Host], after: [Host], id: Int) -> Bool {
  0 <= id < before.size
    and after.size == before.size
    and after[id].id == id
    and every other in 0..before.size { other == id or after[other] == before[other] }
}

pub spec fn forgets_nothing(before: Host, after: Host) -> Bool {
  after.record.entries.size == before.record.entries.size
    and has_all(after.record.retired, before.record.retired)
    and every x in 0..before.record.entries.size {
      joined(before, x) <= joined(after, x)
        and mourned(before, x) <= mourned(after, x)
        and posts(before, x) <= posts(after, x)
    }
}

proof fn host_stays_past(before: Host, after: Host, facts: [Fact]) {
  require forgets_nothing(before, after)
  claim every at in 0..facts.size {
    if knows_past(before, facts, at) { knows_past(after, facts, at) }
  }
}

// A step that settles no fact and sends nothing only has to leave its own host sound.
proof fn one_host_learns(before: [Host], after: [Host], history: History, id: Int, source: Int) {
  require is_safe(before, history), retirement.is_step(before, after, id, source)
  require is_sound_host(after[id], after, history), has_inherited(after[id], history.facts)
  require before[id].run <= after[id].run, ended(before[id]) <= ended(after[id])
  claim is_safe(after, history)

  retirement.one_host_changes(before, after, history, id, source)
  prove every x in 0..after.size { is_sound_host(after[x], after, history) }
  prove every report in history.sent { is_sound_report(report, after, history.facts) }
}

// The same, for a step in which the host gets no report. Only an available one may mourn.
pub proof fn one_host_changes(before: [Host], after: [Host], history: History, id: Int) {
  require is_safe(before, history), retirement.is_step(before, after, id, id)
  require is_sound_host(after[id], after, history)
  require before[id].run <= after[id].run, ended(before[id]) <= ended(after[id])
  require after[id].phase is :available
    or every x in 0..before.size { mourned(after[id], x) == mourned(before[id], x) }
  claim is_safe(after, history)

  host_stays_past(before[id], after[id], history.facts)
  prove after[id].phase is not :available
    or knows_first(after[id], history.facts, history.facts.size)
  one_host_learns(before, after, history, id, id)
}

pub spec fn is_snapshot(report: Report, host: Host) -> Bool {
  report.from == host.id
    and report.updates.size == host.record.entries.size
    and has_all(report.retired, host.record.retired)
    and has_all(host.record.retired, report.retired)
    and every x in 0..report.updates.size {
      says_joined(report, x) == joined(host, x)
        and says_mourned(report, x) == mourned(host, x)
        and says_posts(report, x) == posts(host, x)
    }
}

pub proof fn report_is_sent(hosts: [Host], history: History, report: Report) {
  require is_safe(hosts, history), report.from < hosts.size, is_snapshot(report, hosts[report.from])
  claim is_safe(hosts, History { ..history, sent: history.sent + [report] })

  retirement.report_is_sent(hosts, history, report)
  prove every count in 0..=history.facts.size {
    if knows_first(hosts[report.from], history.facts, count) {
      tells_first(report, history.facts, count)
    }
  }

  prove is_handed_down(hosts, History { ..history, sent: history.sent + [report] })
}

// Whether every remaining host that a host lists has stored the fact, as has the host itself.
pub spec fn is_stored_by_listed(fact: Fact, hosts: [Host], host: Host) -> Bool {
  every x in 0..hosts.size {
    if x == host.id or (lists(host, x) and not hosts[x].is_retired) { knows(hosts[x], fact) }
  }
}

// Whether the witness, before it stored the fact, reported no join that the host hasn't heard of.
pub spec fn has_heard_witness(host: Host, fact: Fact, sent: [Report]) -> Bool {
  every report in sent {
    if report.from == fact.witness and not tells(report, fact) {
      every x in 0..report.updates.size { says_joined(report, x) <= joined(host, x) }
    }
  }
}

// Whether the list begins with the same facts, some of which may have been given up since.
spec fn follows(later: [Fact], facts: [Fact]) -> Bool {
  facts.size <= later.size and every at, fact in facts {
    later[at] == Fact { ..fact, given_up: later[at].given_up }
      and (fact.given_up == 0 or later[at].given_up == fact.given_up)
  }
}

// Adding a fact whose witness nobody has outlived, or giving facts up, leaves the others handed
// down.
proof fn facts_stay_handed_down(hosts: [Host], history: History, later: [Fact]) {
  require is_safe(hosts, history), follows(later, history.facts)
  require every at in history.facts.size..later.size {
    every host in hosts { mourned(host, later[at].witness) < later[at].witness_run }
  }

  claim is_handed_down(hosts, History { ..history, facts: later })

  prove every id in 0..hosts.size { has_inherited(hosts[id], later) }
}

// Whether nobody has outlived the fact's witness, which has stored it and is known to have joined.
pub spec fn is_witnessed(fact: Fact, hosts: [Host], facts: [Fact]) -> Bool {
  0 <= fact.witness < hosts.size
    and knows(hosts[fact.witness], fact)
    and (every host in hosts { mourned(host, fact.witness) < fact.witness_run })
    and if fact.is_common {
      every x in 0..hosts.size { hosts[x].is_retired or knows(hosts[x], fact) }
    } else {
      has_served(facts, facts.size, fact.witness, fact.witness_run)
    }
}

pub proof fn fact_is_settled(hosts: [Host], history: History, id: Int, fact: Fact) {
  require is_safe(hosts, history), 0 <= id < hosts.size, hosts[id].phase is not :off
  require fact.host == id, fact.joined == 1 or fact.posts == 0, fact.given_up == 0
  require is_witnessed(fact, hosts, history.facts)
  require knows_all(hosts[id], history.facts), is_stored_by_listed(fact, hosts, hosts[id])
  require has_heard_witness(hosts[id], fact, history.sent)
  claim is_safe(hosts, History { ..history, facts: history.facts + [fact] })

  later = History { ..history, facts: history.facts + [fact] }
  retirement.fact_is_settled(hosts, history, fact)
  facts_stay_handed_down(hosts, history, later.facts)

  // The host lists everyone who's available, and everyone whose join it has heard of and who's on.
  prove every x in 0..hosts.size {
    if hosts[x].phase is not :off and joined(hosts[id], x) >= hosts[x].run { knows(hosts[x], fact) }
  }
}

pub spec fn join_fact(host: Host, witness: Survivor, is_common: Bool) -> Fact {
  Fact {
    host: host.id,
    joined: host.run,
    posts: 0,
    witness: witness.host,
    witness_run: witness.run,
    is_common,
    given_up: 0,
  }
}

// Whether a returning host that has joined may become available, now that these are the facts.
pub spec fn is_ready(hosts: [Host], history: History, id: Int, survivor: Survivor) -> Bool {
  0 <= id < hosts.size
    and is_safe(hosts, history)
    and is_survivor(survivor, hosts, history.facts)
    and knows_all(hosts[id], history.facts)
    and has_served(history.facts, history.facts.size, id, hosts[id].run)
}

// A returning host's join is settled once it has every answer. The survivor is the witness.
pub proof fn join_is_settled(hosts: [Host], history: History, id: Int, survivor: Survivor) {
  require is_safe(hosts, history), 0 <= id < hosts.size, is_survivor(survivor, hosts, history.facts)
  require hosts[id].phase is not :off, has_listed_answers(hosts[id])
  require hosts[id].run == joined(hosts[id], id)
  claim is_ready(
    hosts,
    History { ..history, facts: history.facts + [join_fact(hosts[id], survivor, false)] },
    id,
    survivor,
  )

  host = hosts[id]
  fact = join_fact(host, survivor, false)
  answers_bring_every_fact(hosts, history, id, 0)
  prove is_sound_host(host, hosts, history)
  prove lists(host, fact.witness)

  // Each confirmation shows that its host stored the join.
  prove every x in 0..hosts.size {
    if x == id or lists(host, x) { knows(hosts[x], fact) }
  }

  prove has_heard_witness(host, fact, history.sent)

  // From here, a join is settled just as a post is.
  fact_is_settled(hosts, history, id, fact)
}

proof fn lost_facts_are_given_up(hosts: [Host], history: History) {
  require is_safe(hosts, history)
  claim is_safe(hosts, History { ..history, facts: giving_up_lost(history.facts, hosts) })

  facts = history.facts
  later = History { ..history, facts: giving_up_lost(facts, hosts) }
  retirement.lost_facts_are_given_up(hosts, history)
  facts_stay_handed_down(hosts, history, later.facts)

  // An available host knows of its own join, so that isn't lost.
  prove every x in 0..hosts.size { is_sound_host(hosts[x], hosts, later) }
}

// A host that has asked everyone is the witness of its own join, and the new survivor.
pub proof fn common_join_is_settled(hosts: [Host], history: History, id: Int, survivor: Survivor) {
  require is_safe(hosts, history), 0 <= id < hosts.size
  require hosts[id].phase is not :off, has_fresh_answers(hosts[id])
  require survivor.host == id, survivor.run == hosts[id].run == joined(hosts[id], id)
  claim is_ready(
    hosts,
    History {
      ..history,
      facts: giving_up_lost(history.facts, hosts) + [join_fact(hosts[id], survivor, true)],
    },
    id,
    survivor,
  )

  host = hosts[id]
  fact = join_fact(host, survivor, true)
  later = History { ..history, facts: giving_up_lost(history.facts, hosts) }
  prove every at in 0..later.facts.size {
    knows(host, later.facts[at]) or later.facts[at].given_up > 0
  } by {
    retirement.fresh_answers_bring(hosts, history, id, history.facts[at])
  }

  // Each answer shows that its host stored the join.
  prove every x in 0..hosts.size { hosts[x].is_retired or knows(hosts[x], fact) }

  lost_facts_are_given_up(hosts, history)
  fact_is_settled(hosts, later, id, fact)
}

// Whether a host's record and peers are what `Host.receive_report` may leave.
pub spec fn has_received(before: Host, after: Host, report: Report) -> Bool {
  after.run == before.run
    and after.phase == before.phase
    and after.is_retired == before.is_retired
    and after.peers.size == before.peers.size
    and forgets_nothing(before, after)
    and (after.record == before.record or includes(after, report))
    and (every x in after.record.retired { before.record.retired.has(x) or report.retired.has(x) })
    and every x in 0..before.peers.size {
      joined(after, x) <= max(joined(before, x), says_joined(report, x))
        and mourned(after, x) <= max(mourned(before, x), says_mourned(report, x))
        and posts(after, x) <= max(posts(before, x), says_posts(report, x))
        and noticed(after, x) == noticed(before, x)
        and (own_posts_at(after, x) == own_posts_at(before, x)
          or (x == report.from and own_posts_at(after, x) == says_posts(report, before.id)))
        and (is_confirmed_by(after, x) == is_confirmed_by(before, x)
          or (x == report.from
            and says_joined(report, before.id) == before.run
            and includes(after, report)))
        and (not is_answered_by(after, x)
          or (is_answered_by(before, x) and has_all(before.record.retired, after.record.retired))
          or (x == report.from
            and says_joined(report, before.id) == before.run
            and includes(after, report)
            and has_all(report.retired, after.record.retired)))
    }
}

proof fn report_hands_down(before: Host, after: Host, report: Report, facts: [Fact]) {
  require has_received(before, after, report),
    has_inherited(before, facts),
    bequeaths(report, facts)
  require report.updates.size == before.record.entries.size == before.peers.size
  claim has_inherited(after, facts)
}

pub proof fn report_arrives(
  before: [Host],
  after: [Host],
  history: History,
  id: Int,
  report: Report,
) {
  require is_safe(before, history), differ_only_at(before, after, id)
  require history.sent.has(report), has_received(before[id], after[id], report)
  require report.from < before.size, not before[report.from].is_retired
  claim is_safe(after, history)

  prove is_sound_report(report, before, history.facts)
  prove is_sound_host(before[id], before, history)
  prove is_confirmed_truly(after[id], history.sent)
  prove is_answered_truly(after[id], history.sent)

  report_hands_down(before[id], after[id], report, history.facts)
  one_host_learns(before, after, history, id, report.from)
}
