// Random runs for the tests. They're rougher than the random command's: several links are held at
// once, several hosts switch together, and actions needn't make sense.
import random
import ./packet { Link }
import ./record { HostId }
import ./simulation { Action, Simulation }

// A post's text is its step, so no two are alike.
pub fn any_action(edit rng: random.Rng, simulation: Simulation, step: Int) -> Action {
  count = simulation.cluster.hosts.size
  ids: List<HostId> = List.filled_by(rng.between(1, 3), _ => rng.below(count))
  held = simulation.held.keys()
  match rng.below(16) {
    0..=3 => :on(ids)
    4..=5 => :off(ids)
    6..=8 => :post(ids[0], "{step}")
    9..=11 if count > 1 => {
      :hold(Link { from: ids[0], to: (ids[0] + 1 + rng.below(count - 1)) % count })
    }
    12..=13 if not held.is_empty() => :release(held[rng.below(held.size)])
    14 => :read(ids[0])
    else => :status
  }
}

// With `retires_hosts`, some actions are retirements, mostly while the board is closed.
pub fn any_action_or_retirement(
  edit rng: random.Rng,
  simulation: Simulation,
  step: Int,
  retires_hosts: Bool,
) -> Action {
  if retires_hosts and rng.chance(if simulation.cluster.is_open() { 0.01 } else { 0.06 }) {
    count = simulation.cluster.hosts.size
    return :retire(List.filled_by(rng.between(1, 2), _ => rng.below(count)))
  }

  any_action(edit rng, simulation, step)
}

// With `drops`, some actions are drops, mostly on a link that's held.
pub fn any_action_or_mishap(
  edit rng: random.Rng,
  simulation: Simulation,
  step: Int,
  retires_hosts: Bool,
  drops: Bool,
) -> Action {
  if drops and rng.chance(0.2) and rng.choice(simulation.held.keys()) is some(link) {
    return :drop(if rng.chance(0.1) { Link { from: link.to, to: link.from } } else { link })
  }

  any_action_or_retirement(edit rng, simulation, step, retires_hosts)
}

pub fn any_max_deliveries(edit rng: random.Rng) -> Size? {
  if rng.chance(0.3) { rng.below(12) } else { none }
}

// For runs that deliver a packet at a time. Hosts post and switch while a few packets are still on
// their way, and a status lets time pass when there are many.
pub fn interrupting_action(edit rng: random.Rng, simulation: Simulation, step: Int) -> Action {
  hosts = simulation.cluster.hosts
  id = rng.below(hosts.size)
  if simulation.cluster.in_flight.size > rng.below(20) { return :status }
  match hosts[id].phase {
    :off => :on([id])
    :returning => :status
    :available => if rng.chance(0.5) { :post(id, "{step}") } else { :off([id]) }
  }
}
