// Compares the simulation with a model that knows who really went down last.
import random
import ../record { HostId }
import ./helpers { ann, bo, cy, dee }
import ./rough_runs { Mishaps, RoughRun }

// A model of a board whose messages all arrive between one action and the next. It knows the truth,
// and keeps no records: whoever went down last has to come back, or if one of them is retired,
// everyone who remains.
type Model {
  remaining: Set<HostId>,
  on: Set<HostId>,
  last_group: Set<HostId>,
  texts: List<Text> = [],
  holders: Map<Text, Set<HostId>> = Map(),
}

fn Model.needed(self) -> Set<HostId> {
  if @remaining.has_all(@last_group) { @last_group } else { @remaining }
}

fn Model.is_open(self) -> Bool { @on.has_all(@needed()) }

fn Model.surviving(self) -> List<Text> { @texts.filter(text => @holders[text].has_any(@remaining)) }

fn Model.post(edit self, text: Text) {
  @texts.push(text)
  @holders[text] = @on
}

// Hosts that are on together copy each other's posts, even during an outage.
fn Model.switch_on(edit self, ids: [HostId]) {
  @on.extend(ids.filter(id => @remaining.has(id)))
  for text in @texts {
    if @holders[text].has_any(@on) { @holders[text] = @holders[text].union(@on) }
  }

  if @is_open() { @last_group = @on }
}

fn Model.retire(edit self, ids: [HostId]) {
  if Set.of(ids).has_all(@remaining) { return }
  @switch_off(ids)
  @remaining.retain(id => not ids.has(id))
  if @is_open() { @last_group = @on }
}

fn Model.switch_off(edit self, ids: [HostId]) {
  was_open = @is_open()
  @on.retain(id => not ids.has(id))
  if was_open and not @on.is_empty() { @last_group = @on }
}

fn some_hosts(edit rng: random.Rng) -> List<HostId> {
  rng.sample<HostId>([ann, bo, cy, dee], rng.between(1, 3))
}

test "the board is open exactly when all who went down last are back" (seed: Int) {
  var run = RoughRun(seed, host_count: 4, mishaps: each(Mishaps.neither, :retirements))
  everyone: Set<HostId> = Set.of([ann, bo, cy, dee])
  var model = Model { remaining: everyone, on: everyone, last_group: everyone }
  for step in 0..60 {
    ids = some_hosts(edit run.rng)
    match run.rng.below(3) {
      _ if run.mishaps.has_retirements and run.rng.chance(0.05) => {
        had = model.surviving()
        model.retire(ids)
        losses = run.simulation.play(:retire(ids))
          .lines()
          .filter(line => line.starts_with("  Lost: "))
          .map(line => "{line.cut_last(' ').1 else ""}")
        expect losses == had.filter(text => not model.surviving().has(text))
      }
      0 => {
        model.switch_on(ids)
        _ = run.simulation.play(:on(ids))
      }
      1 => {
        model.switch_off(ids)
        _ = run.simulation.play(:off(ids))
      }
      else => {
        if model.is_open() and model.on.has(ids[0]) { model.post("{step}") }
        _ = run.simulation.play(:post(ids[0], "{step}"))
      }
    }

    expect run.simulation.cluster.receipts.map(receipt => receipt.text) == model.texts
    for host in run.simulation.cluster.hosts {
      if not model.on.has(host.id) {
        expect host.phase is :off
      } else if model.is_open() {
        expect host.phase is :available
        expect host.record.board().map(((_, post)) => post.text) == model.surviving()
      } else {
        expect host.phase is :returning
        expect not host.awaited().is_empty() and not host.awaited().any(id => model.on.has(id))
        if model.on.has_any(model.last_group) {
          expect Set.of(host.awaited()) == model.needed().difference(model.on)
        }
      }
    }
  }
}
