// Random runs for the tests. They're rougher than the random command's: several links are held at
// once, several hosts switch together, and actions needn't make sense.
//
// Checksums of these runs are pinned, so a number that's drawn here can't be added, left out or
// moved.
import random
import ../packet { Link }
import ../record { HostId }
import ../simulation { Action, Simulation }
import ./helpers { host_names }

// What can go wrong in a run, besides outages and held links.
pub table Mishaps | has_retirements: Bool | has_drops: Bool {
  neither         | false                 | false
  retirements     | true                  | false
  drops           | false                 | true
  both            | true                  | true
}

pub data RoughRun { simulation: Simulation, rng: random.Rng, mishaps: Mishaps }

pub fn RoughRun.new(seed: Int, host_count: Size, mishaps: Mishaps) -> RoughRun {
  RoughRun {
    simulation: Simulation(host_names[..host_count], seed),
    rng: random.new(seed),
    mishaps,
  }
}

// A series of runs. Each has the next seed, and the next number of hosts in turn.
pub data Runs {
  count: Size,
  first_seed: Size = 0,
  fewest_hosts: Size = 2,
  most_hosts: Size = 5,
  mishaps: Mishaps = :both,
}

pub fn for_each_run(runs: Runs, check: fn(edit RoughRun)) {
  for seed in runs.first_seed..runs.first_seed + runs.count {
    host_count = runs.fewest_hosts + seed % (runs.most_hosts - runs.fewest_hosts + 1)
    var run = RoughRun(seed, host_count, runs.mishaps)
    check(edit run)
  }
}

pub fn RoughRun.host_count(self) -> Size { @simulation.cluster.hosts.size }

// A post's text is its step, so no two are alike.
pub fn RoughRun.any_action(edit self, step: Int) -> Action {
  held = @simulation.held.keys()

  // A drop is mostly on a link that's held.
  if @mishaps.has_drops and @rng.chance(0.2) and @rng.choice(held) is some(link) {
    return :drop(if @rng.chance(0.1) { Link { from: link.to, to: link.from } } else { link })
  }

  // A retirement mostly comes while the board is closed.
  retirement_chance = if @simulation.cluster.is_open() { 0.01 } else { 0.06 }
  if @mishaps.has_retirements and @rng.chance(retirement_chance) {
    return :retire(@any_hosts(at_most: 2))
  }

  count = @host_count()
  ids = @any_hosts(at_most: 3)
  match @rng.below(16) {
    0..=3 => :on(ids)
    4..=5 => :off(ids)
    6..=8 => :post(ids[0], "{step}")
    9..=11 if count > 1 => {
      :hold(Link { from: ids[0], to: (ids[0] + 1 + @rng.below(count - 1)) % count })
    }
    12..=13 if not held.is_empty() => :release(held[@rng.below(held.size)])
    14 => :read(ids[0])
    else => :status
  }
}

// A host may be named twice.
fn RoughRun.any_hosts(edit self, at_most: Size) -> List<HostId> {
  count = @host_count()
  List.filled_by(@rng.between(1, at_most), _ => @rng.below(count))
}

// For runs that deliver a packet at a time. Hosts post and switch while a few packets are still on
// their way, and a status lets time pass when there are many.
pub fn RoughRun.interrupting_action(edit self, step: Int) -> Action {
  id = @rng.below(@host_count())
  if @simulation.cluster.in_flight.size > @rng.below(20) { return :status }
  match @simulation.cluster.hosts[id].phase {
    :off => :on([id])
    :returning => :status
    :available => if @rng.chance(0.5) { :post(id, "{step}") } else { :off([id]) }
  }
}

pub fn RoughRun.any_max_deliveries(edit self) -> Size? {
  if @rng.chance(0.3) { @rng.below(12) } else { none }
}

// Plays the action, and sometimes cuts its deliveries short.
pub fn RoughRun.play_roughly(edit self, action: Action) -> ignorable Text {
  @simulation.play(action, @any_max_deliveries())
}

pub fn RoughRun.release_every_link(edit self) {
  for link in @simulation.held.keys() { _ = @simulation.play(:release(link)) }
}
