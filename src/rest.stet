// How things stand once every packet has arrived and no host has anything left to do. None of this
// is compiled.
//
// Nothing is on its way any more, so the hosts that are on have the same record, and each knows who
// is off. If one is available, that record lists nobody who's off. Otherwise, if it listed only
// hosts that are on, those would have joined and confirmed each other. If it lists a retired
// host, the same goes for all the remaining ones.
import ./cluster { has_available_host }
import ./host { Host }
import ./progress { combined, has_record_of, is_on, is_up_to_date, owes, seen_available }
import ./safety {
  History, is_answered_by, is_confirmed_by, joined, knows_retired, lists, lists_retired, mourned,
  noticed, own_posts_at, posts,
}

// Whether a returning host is kept waiting by a remaining one that's off, and that could have
// failed last. If the record lists a retired host, any could.
pub spec fn misses(host: Host, other: Host) -> Bool {
  other.phase is :off
    and not other.is_retired
    and if lists_retired(host) {
      not is_answered_by(host, other.id)
    } else {
      lists(host, other.id) and not is_confirmed_by(host, other.id)
    }
}

pub spec fn nobody_is_stuck(hosts: [Host]) -> Bool {
  every host in hosts {
    if is_on(host) and has_available_host(hosts) {
      host.phase is :available
        and host.next_to_acknowledge >= posts(host, host.id)
        and every other in hosts { not is_on(other) or has_record_of(host, other) }
    } else {
      host.phase is :off or any other in hosts { misses(host, other) }
    }
  }
}

spec fn is_back(host: Host, x: Int) -> Bool { combined(host, x) > noticed(host, x) }

pub spec fn has_reason_to_join(host: Host) -> Bool {
  (any x in 0..host.peers.size {
    seen_available(host, x) > noticed(host, x) and not knows_retired(host, x)
  })
    or if lists_retired(host) {
      every x in 0..host.peers.size { x == host.id or knows_retired(host, x) or is_back(host, x) }
    } else {
      lists(host, host.id)
        and every x in 0..host.peers.size { x == host.id or not lists(host, x) or is_back(host, x) }
    }
}

// Whether the host knows of a run that has ended, and that its record doesn't yet mourn.
pub spec fn has_outlived(host: Host, x: Int) -> Bool {
  noticed(host, x) > mourned(host, x) or (knows_retired(host, x) and lists(host, x))
}

spec fn has_post_to_acknowledge(host: Host) -> Bool {
  host.next_to_acknowledge < posts(host, host.id) and every x in 0..host.peers.size {
    x == host.id or not lists(host, x) or own_posts_at(host, x) > host.next_to_acknowledge
  }
}

pub spec fn is_idle(host: Host) -> Bool {
  if host.phase is :off { return true }
  (every x in 0..host.peers.size { x == host.id or not owes(host, x) })
    and if host.phase is :available {
      not has_post_to_acknowledge(host)
        and every x in 0..host.peers.size { not has_outlived(host, x) }
    } else if joined(host, host.id) == host.run {
      not safety.has_all_answers(host)
    } else {
      not has_reason_to_join(host)
    }
}

pub spec fn are_idle(hosts: [Host]) -> Bool {
  every host in hosts { is_idle(host) }
}

// Whether each host that's on knows just who else is, and all that they know.
pub spec fn are_in_step(hosts: [Host]) -> Bool {
  every a in 0..hosts.size {
    every b in 0..hosts.size {
      if a != b and is_on(hosts[b]) {
        noticed(hosts[b], a) == safety.ended(hosts[a])
          and knows_retired(hosts[b], a) == hosts[a].is_retired
          and combined(hosts[b], a) <= hosts[a].run
          and (not is_on(hosts[a]) or is_up_to_date(hosts[a], hosts[b]))
      }
    }
  }
}

pub proof fn all_news_is_in(hosts: [Host], history: History) {
  require safety.is_safe(hosts, history), are_idle(hosts)
  require progress.notices_flow(hosts, []), progress.reports_flow(hosts, [])
  claim are_in_step(hosts)
}

// A returning host lists the survivor, so it can't have every answer without a reason to join.
pub proof fn needs_an_answer(hosts: [Host], history: History, survivor: safety.Survivor, id: Int) {
  require safety.is_safe(hosts, history), safety.is_survivor(survivor, hosts, history.facts)
  require 0 <= id < hosts.size, hosts[id].phase is :returning, is_idle(hosts[id])
  claim not safety.has_all_answers(hosts[id])

  if safety.has_listed_answers(hosts[id]) { safety.answers_bring_every_fact(hosts, history, id, 0) }
}

proof fn misses_someone(hosts: [Host], history: History, survivor: safety.Survivor, id: Int) {
  require safety.is_safe(hosts, history), safety.is_survivor(survivor, hosts, history.facts)
  require are_idle(hosts), are_in_step(hosts), 0 <= id < hosts.size, hosts[id].phase is :returning
  claim any other in hosts { misses(hosts[id], other) }

  host = hosts[id]
  needs_an_answer(hosts, history, survivor, id)
  prove safety.is_sound_host(host, hosts, history)
  if joined(host, id) != host.run and not lists_retired(host) {
    if every x in 0..hosts.size { is_on(hosts[x]) or not lists(host, x) } {
      // Any other host that it listed would have had every answer, and so be available.
      prove every x in 0..hosts.size {
        if x != id and lists(host, x) { false }
      } by {
        prove hosts[x].phase is :returning
        prove every y in 0..hosts.size { lists(hosts[x], y) == lists(host, y) }
        prove not lists_retired(hosts[x])
        prove has_reason_to_join(hosts[x])
        prove joined(hosts[x], x) == hosts[x].run
        prove safety.has_all_answers(hosts[x])
      }
    }
  }
}

// The argument at the top of this file.
pub proof fn waits_have_ended(hosts: [Host], history: History, survivor: safety.Survivor) {
  require safety.is_safe(hosts, history), safety.is_survivor(survivor, hosts, history.facts)
  require are_idle(hosts), are_in_step(hosts)
  claim nobody_is_stuck(hosts)

  prove every id in 0..hosts.size {
    if hosts[id].phase is :returning {
      any other in hosts { misses(hosts[id], other) }
    }
  } by {
    misses_someone(hosts, history, survivor, id)
  }

  if has_available_host(hosts) {
    prove every id in 0..hosts.size {
      every x in 0..hosts.size {
        if is_on(hosts[id]) and lists(hosts[id], x) { is_on(hosts[x]) }
      }
    }

    prove every id in 0..hosts.size { hosts[id].phase is not :returning }
    prove every id in 0..hosts.size {
      if is_on(hosts[id]) { hosts[id].next_to_acknowledge >= posts(hosts[id], id) }
    }
  }
}
