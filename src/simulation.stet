// Drives a cluster through a series of actions, and delivers its packets in an order that a seed
// decides.
import random
import ./cluster {
  Cluster, carries_reports, are_retired_alike, same_hosts_on_and_posts_taken, drops_just,
  has_available_host, is_at_rest,
}
import ./host { Host }
import ./narrator { Narrator }
import ./packet { Link, Packet }
import ./progress
import ./record { HostId }
import ./rest { are_idle, is_idle }
import ./safety

pub type Action =
  | on(List<HostId>)
  | off(List<HostId>)
  | retire(List<HostId>)
  | post(HostId, Text)
  | read(HostId)
  | hold(Link)
  | release(Link)
  | drop(Link)
  | status

pub type Simulation {
  pub readonly cluster: Cluster,
  pub readonly held: Set<Link>,
  rng: random.Rng,
  narrator: Narrator,
}
  // The latest announcement that the board has closed or reopened is true.
  claim @narrator.told_open == has_available_host(@cluster.hosts)

  // The posts that the narrator has picked out to report as lost are just those that are.
  claim every receipt in @cluster.lost { @narrator.told_lost.has(receipt) }
  claim every receipt in @narrator.told_lost { @cluster.lost.has(receipt) }

  // Some host always remains.
  claim any host in @cluster.hosts { not host.is_retired }

  // No crash notice or report that's needed is lost, even on a held link.
  claim progress.notices_flow(@cluster.hosts, @cluster.in_flight)
  claim progress.reports_flow(@cluster.hosts, @cluster.in_flight)

pub fn Simulation.new(names: [Text], seed: Int) -> Simulation {
  claim are_idle(result.cluster.hosts)
  claim every host in result.cluster.hosts { not host.is_retired }

  cluster = Cluster(names.size)
  narrator = Narrator(names, cluster)
  Simulation { cluster, held: Set(), rng: random.new(seed), narrator }
}

// Takes the action, delivers the packets that aren't held, and tells what happened. With
// `max_deliveries`, some packets may still be on their way when the next action comes.
pub fn Simulation.play(edit self, action: Action, max_deliveries: Size? = none) -> Text {
  // No host is left with work to do.
  proved require are_idle(@cluster.hosts)
  claim are_idle(@cluster.hosts)

  // Unless the deliveries are cut short, only held packets are left. With no link held, the claims
  // about a cluster at rest apply, so no host is left waiting for one that's on.
  claim if max_deliveries is none { @is_quiet() }
  claim if max_deliveries is none and @held.is_empty() { is_at_rest(@cluster) } by {
    prove if @cluster.in_flight.size > 0 { not @holds_back(@cluster.in_flight[0]) }
  }

  // A link is held from the action that holds it until the one that releases it, and only then.
  claim holds_as_told(action, old @held, @held)

  // Only `retire` retires a host, so a run without it never loses a post.
  claim retires_just(named_to_retire(action), old @cluster.hosts, @cluster.hosts)

  // In a script, only held packets are left from the last action. A `drop` then takes just the
  // reports on its link, if that's held, and changes no host.
  spec was_quiet = (old self).is_quiet()
  claim if action is :drop(link) and was_quiet { has_dropped(link, @held, old @cluster, @cluster) }

  // If a script's line leaves every host, link and message as it was, it uses up none of the seed's
  // numbers, so later packets arrive as they would have without it.
  claim if was_quiet and is_unchanged(old self, self) { identical(@rng, old @rng) }

  has_changed = @take_action(action)

  // Looking for a packet draws a number even if all are held. So an action that changed nothing
  // looks only if an earlier one was cut short.
  if has_changed or not @cluster.in_flight.all(packet => @is_held(packet)) {
    @deliver_packets(max_deliveries)
  }

  @narrate(action)
}

// Returns whether the action changed a host, a link or a message. So do the methods that it calls.
fn Simulation.take_action(edit self, action: Action) -> Bool {
  claim if are_idle(old @cluster.hosts) { are_idle(@cluster.hosts) }
  claim holds_as_told(action, old @held, @held)
  claim retires_just(named_to_retire(action), old @cluster.hosts, @cluster.hosts)
  claim if action is :drop(link) { has_dropped(link, @held, old @cluster, @cluster) }
  claim result == not is_unchanged(old self, self)

  // No packet can undo what a user has done to a host or a link.
  claim if result and action is not :drop(_) {
    not same_hosts_on_and_posts_taken(old @cluster.hosts, @cluster.hosts)
      or not are_retired_alike(old @cluster.hosts, @cluster.hosts)
      or @held != old @held
  }

  match action {
    :on(ids) => @switch_on(ids)
    :off(ids) => @switch_off(ids)
    :retire(ids) => @retire(ids)
    :post(id, text) => @post(id, text)
    :hold(link) => @held.add(link)
    :release(link) => @held.swap_remove(link)
    :drop(link) => @drop(link)
    :read(id) => {
      if @admits_users(id) { @narrator.show_board(@cluster.hosts[id]) }
      false
    }
    :status => false  // It's shown once the packets have arrived.
  }
}

fn Simulation.deliver_packets(edit self, max_deliveries: Size?) {
  claim if are_idle(old @cluster.hosts) { are_idle(@cluster.hosts) }
  claim are_retired_alike(old @cluster.hosts, @cluster.hosts)
  claim same_hosts_on_and_posts_taken(old @cluster.hosts, @cluster.hosts)
  claim if max_deliveries is none { @is_quiet() }
  claim if (old self).is_quiet() { @cluster == old @cluster }

  var delivered = 0
  while delivered != max_deliveries and @pick_packet() is some(index) {
    @deliver(index)
    delivered += 1
  }
}

// Adds how things stand to what has been said along the way, and returns it all.
fn Simulation.narrate(edit self, action: Action) -> Text {
  if action is :status { @narrator.show_status(@cluster) }
  @narrator.explain(@cluster, repeats_waits: action is :on(_) | :off(_) | :retire(_) | :status)
  @narrator.take_story()
}

// Whether only held packets are on their way.
spec fn Simulation.is_quiet(self) -> Bool {
  every packet in @cluster.in_flight { @holds_back(packet) }
}

spec fn holds_as_told(action: Action, before: Set<Link>, after: Set<Link>) -> Bool {
  every link: Link {
    after.has(link) == (action == :hold(link) or (before.has(link) and action != :release(link)))
  }
}

spec fn named_to_retire(action: Action) -> [HostId] {
  if action is :retire(ids) { ids[..] } else { [] }
}

spec fn is_unchanged(before: Simulation, after: Simulation) -> Bool {
  after.cluster.hosts == before.cluster.hosts
    and after.cluster.in_flight == before.cluster.in_flight
    and after.held == before.held
}

spec fn can_start(hosts: [Host], id: HostId) -> Bool {
  id < hosts.size and hosts[id].phase is :off and not hosts[id].is_retired
}

fn Simulation.switch_on(edit self, ids: [HostId]) -> Bool {
  claim are_retired_alike(old @cluster.hosts, @cluster.hosts)
  claim if are_idle(old @cluster.hosts) { are_idle(@cluster.hosts) }
  claim result == any id in ids { can_start(old @cluster.hosts, id) }
  claim if result {
    not same_hosts_on_and_posts_taken(old @cluster.hosts, @cluster.hosts)
  } else {
    @cluster == old @cluster
  }

  claim every id in ids {
    if can_start(old @cluster.hosts, id) { @cluster.hosts[id].phase is not :off }
  }

  claim every id, host in @cluster.hosts { ids.has(id) or host == (old @cluster.hosts)[id] }

  var has_changed = false
  for at, id in ids {
    invariant if are_idle(old @cluster.hosts) { are_idle(@cluster.hosts) }
    invariant has_changed or @cluster == old @cluster
    invariant has_changed == any each in ids[..at] { can_start(old @cluster.hosts, each) }
    invariant every each in ids[..at] {
      if can_start(old @cluster.hosts, each) { @cluster.hosts[each].phase is not :off }
    }

    if @cluster.hosts[id].phase is not :off {
      @narrator.already(@cluster.hosts[id])
    } else if @cluster.hosts[id].is_retired {
      @narrator.refused(@cluster.hosts[id])
    } else {
      @cluster.switch_on(id)
      @narrator.came_back(@cluster.hosts[id])
      @finish_work(id)
      has_changed = true
    }
  }

  has_changed
}

// They all go off before any of them hears of another's crash.
fn Simulation.switch_off(edit self, ids: [HostId]) -> ignorable Bool {
  claim are_retired_alike(old @cluster.hosts, @cluster.hosts)
  claim if are_idle(old @cluster.hosts) { are_idle(@cluster.hosts) }
  claim every id in ids { @cluster.hosts[id].phase is :off }
  claim result == any id in ids { (old @cluster.hosts)[id].phase is not :off }
  claim result or @cluster == old @cluster

  was_open = @cluster.is_open()
  var has_changed = false
  for at, id in ids {
    invariant has_changed or @cluster == old @cluster
    invariant has_changed == any each in ids[..at] {
      each < (old @cluster.hosts).size and (old @cluster.hosts)[each].phase is not :off
    }

    invariant if are_idle(old @cluster.hosts) { are_idle(@cluster.hosts) }

    if @cluster.hosts[id].phase is :off {
      @narrator.already(@cluster.hosts[id])
    } else {
      @narrator.went_off(@cluster.hosts[id])
      @cluster.switch_off(id)
      has_changed = true
    }
  }

  if was_open and not @cluster.is_open() { @narrator.closed() }
  has_changed
}

// Whether just the named hosts were retired, or none if that would have left no host.
spec fn retires_just(ids: [HostId], before: [Host], after: [Host]) -> Bool {
  leaves_one = any id, host in before { not host.is_retired and not ids.has(id) }
  after.size == before.size and every id, host in after {
    host.is_retired == (before[id].is_retired or (leaves_one and ids.has(id)))
  }
}

fn Simulation.retire(edit self, ids: [HostId]) -> Bool {
  claim if are_idle(old @cluster.hosts) { are_idle(@cluster.hosts) }
  claim retires_just(ids, old @cluster.hosts, @cluster.hosts)
  claim result == not are_retired_alike(old @cluster.hosts, @cluster.hosts)
  claim result or @cluster == old @cluster

  if @cluster.hosts.all(host => host.is_retired or ids.has(host.id)) {
    @narrator.refused_to_retire_all()
    return false
  }

  @switch_off(Set.of(ids).keys().filter(id => @cluster.hosts[id].phase is not :off))
  var has_changed = false
  for at, id in ids {
    invariant if are_idle(old @cluster.hosts) { are_idle(@cluster.hosts) }
    invariant @narrator.told_open == has_available_host(@cluster.hosts)
    invariant every receipt in @narrator.told_lost { @cluster.lost.has(receipt) }
    invariant if every each in ids {
      each < (old @cluster.hosts).size and (old @cluster.hosts)[each].is_retired
    } {
      @cluster == old @cluster
    }

    invariant has_changed == not are_retired_alike(old @cluster.hosts, @cluster.hosts)
    invariant progress.notices_flow(@cluster.hosts, @cluster.in_flight)
    invariant progress.reports_flow(@cluster.hosts, @cluster.in_flight)
    invariant @cluster.hosts.size == old @cluster.hosts.size
      and every other, host in @cluster.hosts {
        host.is_retired == ((old @cluster.hosts)[other].is_retired or ids[..at].has(other))
      }

    if @cluster.hosts[id].is_retired {
      @narrator.already(@cluster.hosts[id])
    } else {
      @cluster.retire(id)
      @narrator.retired(id)
      has_changed = true
    }
  }

  @narrator.tell_losses(@cluster.lost)
  has_changed
}

fn Simulation.post(edit self, id: HostId, text: Str) -> Bool {
  claim are_retired_alike(old @cluster.hosts, @cluster.hosts)
  claim if are_idle(old @cluster.hosts) { are_idle(@cluster.hosts) }
  claim if result {
    not same_hosts_on_and_posts_taken(old @cluster.hosts, @cluster.hosts)
  } else {
    @cluster == old @cluster
  }

  if not @admits_users(id) { return false }
  @cluster.post(id, text)

  // If the post has to wait, that's its answer, even where the wait reads as it did before.
  @narrator.forget_told_wait(id)
  @finish_work(id)
  true
}

spec fn has_dropped(link: Link, held: Set<Link>, before: Cluster, after: Cluster) -> Bool {
  after.hosts == before.hosts
    and if held.has(link) {
      drops_just(link, before.in_flight, after.in_flight)
    } else {
      after.in_flight == before.in_flight
    }
}

fn Simulation.drop(edit self, link: Link) -> Bool {
  claim result == (@cluster.in_flight != old @cluster.in_flight)
  claim has_dropped(link, @held, old @cluster, @cluster)
  claim @cluster.in_flight == old @cluster.in_flight
    or carries_reports(link, old @cluster.in_flight)

  if not @held.has(link) {
    @narrator.refused_to_drop(link)
    return false
  }

  @narrator.dropped(link)
  @cluster.drop_reports(link)
}

fn Simulation.admits_users(edit self, id: HostId) -> Bool {
  is_available = @cluster.hosts[id].phase is :available
  if not is_available { @narrator.refused(@cluster.hosts[id]) }
  is_available
}

spec fn Simulation.holds_back(self, packet: Packet) -> Bool { @held.has(packet.link) }

fn Simulation.is_held(self, packet: Packet) -> Bool { @held.has(packet.link) }

fn Simulation.pick_packet(edit self) -> Size? {
  claim @cluster == old @cluster and identical(@held, old @held)
  claim if result is some(index) {
    index < @cluster.in_flight.size and not @holds_back(@cluster.in_flight[index])
  } else {
    @is_quiet()
  }

  count = @cluster.in_flight.size
  if count == 0 { return none }
  start = @rng.below(count)
  for offset in 0..count {
    invariant every at in 0..count {
      if start <= at < start + offset or at + count < start + offset {
        @holds_back(@cluster.in_flight[at])
      }
    }

    index = (start + offset) % count
    if not @is_held(@cluster.in_flight[index]) { return index }
  }

  none
}

fn Simulation.deliver(edit self, index: Size) {
  // Nothing crosses a held link.
  proved require index < @cluster.in_flight.size and not @holds_back(@cluster.in_flight[index])
  claim are_retired_alike(old @cluster.hosts, @cluster.hosts)
  claim if are_idle(old @cluster.hosts) { are_idle(@cluster.hosts) }
  claim same_hosts_on_and_posts_taken(old @cluster.hosts, @cluster.hosts)

  (from, id) = (@cluster.in_flight[index].link.from, @cluster.in_flight[index].receiver())
  had = @cluster.hosts[id].record.post_count()
  @cluster.deliver(index)

  copied = @cluster.hosts[id].record.post_count() - had
  if copied > 0 and @cluster.hosts[id].phase is :returning { @narrator.copied(id, from, copied) }
  @finish_work(id)
}

fn Simulation.finish_work(edit self, id: HostId) {
  claim safety.differ_only_at(old @cluster.hosts, @cluster.hosts, id)
    and is_idle(@cluster.hosts[id])
  claim are_retired_alike(old @cluster.hosts, @cluster.hosts)
  claim same_hosts_on_and_posts_taken(old @cluster.hosts, @cluster.hosts)

  was_open = @cluster.is_open()
  while @cluster.work(id) is some(duty) {
    invariant every other, host in @cluster.hosts {
      other == id or host == (old @cluster.hosts)[other]
    }

    invariant @narrator.told_open == has_available_host(@cluster.hosts)

    match duty {
      :become_available if was_open => @narrator.rejoined(@cluster.hosts[id])
      :become_available => @narrator.reopened(@cluster.hosts[id], @cluster)
      :acknowledge => {
        receipt = @cluster.receipts.last() else panic("acknowledging a post makes a receipt")
        @narrator.acknowledged(@cluster.hosts[id], receipt.text, @cluster)
      }
      :report_to(_) => @discard_superseded_report()
      :join | :mourn(_) => {}
    }
  }
}

// The report that was just sent says all that its run's last one on that link did. Each repeats the
// posts that aren't yet confirmed, so keeping them all on a held link would fill the memory.
fn Simulation.discard_superseded_report(edit self) {
  proved require @cluster.in_flight.last() is some(sent)
    and progress.is_latest(sent, @cluster.hosts)

  newest = @cluster.in_flight.last() else panic("a report was just sent")
  if not @is_held(newest) { return }
  earlier = @cluster.in_flight[..@cluster.in_flight.size - 1]
  if earlier.find_where(packet => supersedes(newest, packet)) is some(index) {
    @cluster.discard(index)
  }
}

fn supersedes(newer: Packet, older: Packet) -> Bool {
  (:report(new_report), :report(old_report)) = (newer.body, older.body) else return false
  newer.link == older.link and new_report.run == old_report.run
}
