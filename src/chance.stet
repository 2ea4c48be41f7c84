// Makes up the actions of a random run, in which hosts are often off and messages are often late.
import random
import ./host { Phase }
import ./packet { Link }
import ./record { HostId }
import ./simulation { Action, Simulation }

// The steps, counted from 1, at which a host is retired. There's one in each equal part of the run.
pub fn choose_retirement_steps(edit rng: random.Rng, steps: Size, max_count: Size) -> List<Int> {
  var chosen = List<Int>(), done = 0
  for parts_left in reverse 1..=min(max_count, steps) {
    length = (steps - done) / parts_left
    chosen.push(done + rng.between(1, length))
    done += length
  }

  chosen
}

pub fn choose_retirement(edit rng: random.Rng, simulation: Simulation) -> Action {
  remaining = remaining_where(simulation, _ => true)
  :retire([remaining[rng.below(remaining.size)]])
}

// Draws until it has an action that would change something.
pub fn choose_action(edit rng: random.Rng, simulation: Simulation, step: Int) -> Action {
  hosts = simulation.cluster.hosts
  loop {
    id = rng.below(hosts.size)
    phase = hosts[id].phase
    match rng.below(20) {
      0..=5 if phase is :off and not hosts[id].is_retired => return :on([id])
      6..=9 if phase is not :off => return :off([id])
      10 if phase is not :off => return :off(remaining_where(simulation, each => each is not :off))
      11..=15 if phase is :available => return :post(id, "Post at step {step}")
      16 if hosts.size > 1 and simulation.held.is_empty() => {
        return :hold(Link { from: id, to: (id + 1 + rng.below(hosts.size - 1)) % hosts.size })
      }
      17..=19 if not simulation.held.is_empty() => return :release(simulation.held.key_at(0))
      else => {}
    }
  }
}

// Half of the actions are cut short, so that the next one comes while packets are on their way.
pub fn choose_max_deliveries(edit rng: random.Rng, host_count: Size) -> Size? {
  if rng.chance(0.5) { rng.below(host_count * host_count) } else { none }
}

// The actions that end a run, by bringing back every link and remaining host.
pub fn closing_actions(simulation: Simulation) -> List<Action> {
  var actions = simulation.held.map(link => Action.release(link))
  absent = remaining_where(simulation, phase => phase is :off)
  if not absent.is_empty() { actions.push(:on(absent)) }
  actions
}

fn remaining_where(simulation: Simulation, is_wanted: fn(Phase) -> Bool) -> List<HostId> {
  simulation.cluster.hosts.filter_map(host => if not host.is_retired and is_wanted(host.phase) {
    host.id
  } else {
    none
  })
}
