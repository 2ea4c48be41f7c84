import ./host { Host }
import ./rough_runs { any_action_or_retirement, any_max_deliveries, host_names }

const names: List<Text> = ["ann", "bo", "cy", "dee"]
const ann = 0
const bo = 1
const cy = 2
const dee = 3

fn after(actions: [Action]) -> Simulation {
  var simulation = Simulation(names, 1)
  for action in actions { _ = simulation.play(action) }
  simulation
}

test "the sole survivor reopens the board, and says why" {
  var simulation = after([:off([ann, bo, dee]), :post(cy, "alone"), :off([cy])])
  expect simulation.play(:on([cy])) == """
      cy is back with 1 post. Its record lists cy.
      cy reopens the board with 1 post.
        Only cy could have failed last.
        The records show that ann, bo and dee went down earlier.
      cy records who is running: cy.

    """
}

test "a wait is explained again when another host returns and doesn't end it" {
  var simulation = after([:off([ann, bo]), :off([cy, dee]), :on([cy])])
  expect simulation.play(:on([ann]))
    .ends_with("  ann and cy wait for dee (off), which might hold newer posts.\n")
  expect simulation.play(:read(cy)) == "  Refused: cy isn't available yet.\n"
  expect simulation.play(:post(bo, "hello")) == "  Refused: bo is off.\n"
}

test "a held link delays posts without piling up reports" {
  link = Link { from: bo, to: ann }
  var simulation = after([:off([cy, dee]), :hold(link)])
  expect simulation.play(:post(ann, "first"))
    == "  ann waits for bo (on, but delayed) to store a post, or to be reported down.\n"
  expect simulation.play(:post(ann, "second")) == ""
  expect simulation.cluster.in_flight.size == 1
  expect simulation.play(:release(link)) == """
      ann acknowledges "first", stored at ann and bo.
      ann acknowledges "second", stored at ann and bo.

    """
}

test "a held link keeps its report for one host when another is sent one" {
  link = Link { from: ann, to: cy }
  var simulation = Simulation(names[..3], each(1..=20))
  for action in [Action.off([bo]), :hold(link), :on([bo]), :release(link)] {
    _ = simulation.play(action)
  }

  expect simulation.cluster.hosts.all(host => host.phase is :available)
}

test "two held links to one host each keep their report" {
  links = [Link { from: bo, to: ann }, Link { from: cy, to: ann }]
  var simulation = after([:hold(links[0]), :hold(links[1]), :post(ann, "hi"), :release(links[0])])
  expect simulation.play(:release(links[1]))
    == "  ann acknowledges \"hi\", stored at ann, bo, cy and dee.\n"
}

test "a held link stays held through restarts, and keeps what was sent before them" {
  link = Link { from: ann, to: bo }
  var simulation = after([:off([cy, dee]), :hold(link), :post(ann, "hi"), :off([ann, bo])])
  for action in [Action.on([ann]), :off([ann]), :on([bo])] { _ = simulation.play(action) }
  expect simulation.cluster.hosts[bo].record.post_count() == 0
  expect simulation.play(:release(link)).starts_with("  bo copies 1 missing post from ann.\n")
}

test "a link that's held twice is held until it's released once" {
  link = Link { from: ann, to: bo }
  var simulation =
    after([:off([bo, cy, dee]), :hold(link), :hold(link), :post(ann, "a"), :post(ann, "b")])
  expect simulation.play(:on([bo])).ends_with(
    "  bo waits for ann (on, but delayed), cy (off) and dee (off), which might hold newer posts.\n"
  )
  expect simulation.play(:release(link)).starts_with("  bo copies 2 missing posts from ann.\n")
}

test "late confirmations reopen the board without a post that was never acknowledged" {
  late = Link { from: cy, to: bo }
  var simulation = after([:off([bo, dee]), :hold(late), :on([bo])])
  for to in [bo, cy] { _ = simulation.play(:hold(Link { from: ann, to })) }
  _ = simulation.play(:post(ann, "stored only at ann"))
  _ = simulation.play(:off([ann, cy]))
  expect simulation.play(:release(late)) == """
      bo reopens the board with 0 posts.
        Only ann, bo and cy could have failed last, and bo lacks only unacknowledged posts from ann.
        The records show that dee went down earlier.
      bo records who is running: ann and bo.

    """
  expect simulation.cluster.receipts.is_empty()
}

test "an action that's cut short delivers just so many packets" {
  // The hosts go off together, so their six crash notices reach nobody and cause no reports.
  count = each(0..=6)
  var simulation = Simulation(names, 1)
  _ = simulation.play(:off([ann, bo, cy, dee]), count)
  expect simulation.cluster.in_flight.size == 6 - count
}

// Runs the check on many simulations, each after a rough run, once all its links are released.
fn after_held_links(retires_hosts: Bool, check: fn(edit Simulation)) {
  // Retiring ends many waits, so it takes more runs to meet enough of them.
  for seed in 0..if retires_hosts { 2000 } else { 600 } {
    var rng = random.new(seed), simulation = Simulation(host_names[..2 + seed % 4], seed)
    for step in 0..rng.between(1, 40) {
      action = any_action_or_retirement(edit rng, simulation, step, retires_hosts)
      _ = simulation.play(action, any_max_deliveries(edit rng))
    }

    for link in simulation.held.keys() { _ = simulation.play(:release(link)) }
    _ = simulation.play(:status)
    expect simulation.cluster.in_flight.is_empty()
    check(edit simulation)
  }
}

fn is_up_to_date(host: Host, other: Host) -> Bool {
  host.phase is :available
    and host.unacknowledged_count() == 0
    and host.record.board() == other.record.board()
}

test "once its links are released, an open board leaves nobody waiting" {
  var open_count = 0
  after_held_links(each(false, true), (edit simulation) => {
    hosts = simulation.cluster.hosts
    available = hosts.first_where(host => host.phase is :available) else return
    open_count += 1
    for host in hosts { expect host.phase is :off or is_up_to_date(host, available) }
  })

  expect open_count > 200
}

test "once its links are released, switching on the hosts that a wait names ends it" {
  var wait_count = 0
  after_held_links(each(false, true), (edit simulation) => {
    waiting = simulation.cluster.hosts.find_where(host => host.phase is :returning) else return
    wait_count += 1
    while simulation.cluster.hosts[waiting].phase is :returning {
      named = simulation.cluster.hosts[waiting].awaited()
      expect not named.is_empty() and named.all(id => simulation.cluster.hosts[id].phase is :off)
      expect not named.any(id => simulation.cluster.hosts[id].is_retired)
      _ = simulation.play(:on(named))
    }
  })

  expect wait_count > 30
}

fn board_texts(host: Host) -> List<Text> { host.record.board().map(((_, post)) => post.text) }

test "a post is shown after all that its host held when it was written" (
  seed: Int,
  retires_hosts: Bool,
) {
  var rng = random.new(seed), simulation = Simulation(names, seed)
  var held_when_written = Map<Text, List<Text>>()
  for step in 0..100 {
    action = any_action_or_retirement(edit rng, simulation, step, retires_hosts)
    if action is :post(id, text) {
      held_when_written[text] = board_texts(simulation.cluster.hosts[id])
    }

    _ = simulation.play(action, any_max_deliveries(edit rng))

    for host in simulation.cluster.hosts {
      shown = board_texts(host)
      for at, text in shown {
        expect held_when_written[text].all(each => shown[..at].has(each))
      }
    }
  }
}

// A model of a board whose messages all arrive between one action and the next. It knows the truth,
// and keeps no records: whoever went down last has to come back.
type Model { on: Set<HostId>, last_group: Set<HostId>, texts: List<Text> = [] }

fn Model.is_open(self) -> Bool { @on.has_all(@last_group) }

fn Model.switch_on(edit self, ids: [HostId]) {
  @on.extend(ids)
  if @is_open() { @last_group = @on }
}

fn Model.switch_off(edit self, ids: [HostId]) {
  was_open = @is_open()
  @on.retain(id => not ids.has(id))
  if was_open and not @on.is_empty() { @last_group = @on }
}

fn some_hosts(edit rng: random.Rng) -> List<HostId> {
  rng.sample<HostId>([ann, bo, cy, dee], rng.between(1, 3))
}

test "the board is open exactly when all who went down last are back" (seed: Int) {
  var rng = random.new(seed), simulation = Simulation(names, seed)
  var model = Model { on: Set.of([ann, bo, cy, dee]), last_group: Set.of([ann, bo, cy, dee]) }
  for step in 0..60 {
    ids = some_hosts(edit rng)
    match rng.below(3) {
      0 => {
        model.switch_on(ids)
        _ = simulation.play(:on(ids))
      }
      1 => {
        model.switch_off(ids)
        _ = simulation.play(:off(ids))
      }
      else => {
        if model.is_open() and model.on.has(ids[0]) { model.texts.push("{step}") }
        _ = simulation.play(:post(ids[0], "{step}"))
      }
    }

    expect simulation.cluster.receipts.map(receipt => receipt.text) == model.texts
    for host in simulation.cluster.hosts {
      if not model.on.has(host.id) {
        expect host.phase is :off
      } else if model.is_open() {
        expect host.phase is :available
        expect host.record.board().map(((_, post)) => post.text) == model.texts
      } else {
        expect host.phase is :returning
        expect not host.awaited().is_empty() and not host.awaited().any(id => model.on.has(id))
        if model.on.has_any(model.last_group) {
          expect Set.of(host.awaited()) == model.last_group.difference(model.on)
        }
      }
    }
  }
}
