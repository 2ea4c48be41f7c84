import crc
import ./host { Host }
import ./script
import ./tests/rough_runs { Mishaps, RoughRun, Runs, for_each_run }
import ./tests/helpers { after, ann, bo, board_texts, cy, dee, host_names, play_all }

test "the sole survivor reopens the board, and says why" {
  var simulation = after([:off([ann, bo, dee]), :post(cy, "alone"), :off([cy])])
  expect simulation.play(:on([cy])) == """
      cy is back with 1 post. Its record lists cy.
      cy reopens the board with 1 post.
        Only cy could have failed last.
        The records show that ann, bo and dee went down earlier.
      cy records who is running: cy.

    """
}

test "a wait is explained again when another host returns and doesn't end it" {
  var simulation = after([:off([ann, bo]), :off([cy, dee]), :on([cy])])
  expect simulation.play(:on([ann]))
    .ends_with("  ann and cy wait for dee (off), which might hold newer posts.\n")
  expect simulation.play(:read(cy)) == "  Refused: cy isn't available yet.\n"
  expect simulation.play(:post(bo, "hello")) == "  Refused: bo is off.\n"
}

test "a held link delays posts without piling up reports" {
  link = Link { from: bo, to: ann }
  var simulation = after([:off([cy, dee]), :hold(link)])
  expect simulation.play(:post(ann, "first"))
    == "  ann waits for bo (on, but delayed) to store a post, or to be reported down.\n"
  expect simulation.play(:post(ann, "second"))
    == "  ann waits for bo (on, but delayed) to store the first of 2 posts, or to be reported down.\n"
  expect simulation.cluster.in_flight.size == 1
  expect simulation.play(:release(link)) == """
      ann acknowledges "first", stored at ann and bo.
      ann acknowledges "second", stored at ann and bo.

    """
}

test "a held link keeps its report for one host when another is sent one" {
  link = Link { from: ann, to: cy }
  simulation =
    after([:off([bo]), :hold(link), :on([bo]), :release(link)], host_count: 3, seed: each(1..=20))
  expect simulation.cluster.hosts.all(host => host.phase is :available)
}

test "two held links to one host each keep their report" {
  links = [Link { from: bo, to: ann }, Link { from: cy, to: ann }]
  var simulation = after([:hold(links[0]), :hold(links[1]), :post(ann, "hi"), :release(links[0])])
  expect simulation.play(:release(links[1]))
    == "  ann acknowledges \"hi\", stored at ann, bo, cy and dee.\n"
}

test "a held link stays held through restarts, and keeps what was sent before them" {
  link = Link { from: ann, to: bo }
  var simulation = after([:off([cy, dee]), :hold(link), :post(ann, "hi"), :off([ann, bo])])
  play_all(edit simulation, [:on([ann]), :off([ann]), :on([bo])])
  expect simulation.cluster.hosts[bo].record.post_count() == 0
  expect simulation.play(:release(link)).starts_with("  bo copies 1 missing post from ann.\n")
}

test "a link that's held twice is held until it's released once" {
  link = Link { from: ann, to: bo }
  var simulation =
    after([:off([bo, cy, dee]), :hold(link), :hold(link), :post(ann, "a"), :post(ann, "b")])
  expect simulation.play(:on([bo])).ends_with(
    "  bo waits for ann (on, but delayed), cy (off) and dee (off), which might hold newer posts.\n"
  )
  expect simulation.play(:release(link)).starts_with("  bo copies 2 missing posts from ann.\n")
}

test "late confirmations reopen the board without a post that was never acknowledged" {
  late = Link { from: cy, to: bo }
  var simulation = after([:off([bo, dee]), :hold(late), :on([bo])])
  for to in [bo, cy] { _ = simulation.play(:hold(Link { from: ann, to })) }
  _ = simulation.play(:post(ann, "stored only at ann"))
  _ = simulation.play(:off([ann, cy]))
  expect simulation.play(:release(late)) == """
      bo reopens the board with 0 posts.
        Only ann, bo and cy could have failed last, and bo lacks only unacknowledged posts from ann.
        The records show that dee went down earlier.
      bo records who is running: ann and bo.

    """
  expect simulation.cluster.receipts.is_empty()
}

test "an action that's cut short delivers just so many packets" {
  // The hosts go off together, so their six crash notices reach nobody and cause no reports.
  count = each(0..=6)
  var simulation = Simulation(host_names[..4], 1)
  _ = simulation.play(:off([ann, bo, cy, dee]), count)
  expect simulation.cluster.in_flight.size == 6 - count
}

// Runs the check on many simulations, each after a rough run, once all its links are released.
fn after_held_links(mishaps: Mishaps, check: fn(edit Simulation)) {
  // Retiring ends many waits, so it takes more runs to meet enough of them.
  count = if mishaps.has_retirements { 2000 } else { 600 }
  for_each_run(Runs { count, mishaps }, (edit run) => {
    for step in 0..run.rng.between(1, 40) { run.play_roughly(run.any_action(step)) }
    run.release_every_link()
    _ = run.simulation.play(:status)
    expect run.simulation.cluster.in_flight.is_empty()
    check(edit run.simulation)
  })
}

fn is_up_to_date(host: Host, other: Host) -> Bool {
  host.phase is :available
    and host.unacknowledged_count() == 0
    and host.record.board() == other.record.board()
}

test "once its links are released, an open board leaves nobody waiting" {
  var open_count = 0
  after_held_links(each(Mishaps.all), (edit simulation) => {
    hosts = simulation.cluster.hosts
    available = hosts.first_where(host => host.phase is :available) else return
    open_count += 1
    for host in hosts { expect host.phase is :off or is_up_to_date(host, available) }
  })

  expect open_count > 200
}

test "once its links are released, switching on the hosts that a wait names ends it" {
  var wait_count = 0
  after_held_links(each(Mishaps.all), (edit simulation) => {
    waiting = simulation.cluster.hosts.find_where(host => host.phase is :returning) else return
    wait_count += 1
    while simulation.cluster.hosts[waiting].phase is :returning {
      named = simulation.cluster.hosts[waiting].awaited()
      expect not named.is_empty() and named.all(id => simulation.cluster.hosts[id].phase is :off)
      expect not named.any(id => simulation.cluster.hosts[id].is_retired)
      _ = simulation.play(:on(named))
    }
  })

  expect wait_count > 30
}

test "a post is shown after all that its host held when it was written" (seed: Int) {
  var run = RoughRun(seed, host_count: 4, mishaps: each(Mishaps.neither, :retirements))
  var held_when_written = Map<Text, List<Text>>()
  for step in 0..100 {
    action = run.any_action(step)
    if action is :post(id, text) {
      held_when_written[text] = board_texts(run.simulation.cluster.hosts[id])
    }

    run.play_roughly(action)

    for host in run.simulation.cluster.hosts {
      shown = board_texts(host)
      for at, text in shown {
        expect held_when_written[text].all(each => shown[..at].has(each))
      }
    }
  }
}

// A model of a board whose messages all arrive between one action and the next. It knows the truth,
// and keeps no records: whoever went down last has to come back, or if one of them is retired,
// everyone who remains.
type Model {
  remaining: Set<HostId>,
  on: Set<HostId>,
  last_group: Set<HostId>,
  texts: List<Text> = [],
  holders: Map<Text, Set<HostId>> = Map(),
}

fn Model.needed(self) -> Set<HostId> {
  if @remaining.has_all(@last_group) { @last_group } else { @remaining }
}

fn Model.is_open(self) -> Bool { @on.has_all(@needed()) }

fn Model.surviving(self) -> List<Text> { @texts.filter(text => @holders[text].has_any(@remaining)) }

fn Model.post(edit self, text: Text) {
  @texts.push(text)
  @holders[text] = @on
}

// Hosts that are on together copy each other's posts, even during an outage.
fn Model.switch_on(edit self, ids: [HostId]) {
  @on.extend(ids.filter(id => @remaining.has(id)))
  for text in @texts {
    if @holders[text].has_any(@on) { @holders[text] = @holders[text].union(@on) }
  }

  if @is_open() { @last_group = @on }
}

fn Model.retire(edit self, ids: [HostId]) {
  if Set.of(ids).has_all(@remaining) { return }
  @switch_off(ids)
  @remaining.retain(id => not ids.has(id))
  if @is_open() { @last_group = @on }
}

fn Model.switch_off(edit self, ids: [HostId]) {
  was_open = @is_open()
  @on.retain(id => not ids.has(id))
  if was_open and not @on.is_empty() { @last_group = @on }
}

fn some_hosts(edit rng: random.Rng) -> List<HostId> {
  rng.sample<HostId>([ann, bo, cy, dee], rng.between(1, 3))
}

test "the board is open exactly when all who went down last are back" (seed: Int) {
  var run = RoughRun(seed, host_count: 4, mishaps: each(Mishaps.neither, :retirements))
  everyone: Set<HostId> = Set.of([ann, bo, cy, dee])
  var model = Model { remaining: everyone, on: everyone, last_group: everyone }
  for step in 0..60 {
    ids = some_hosts(edit run.rng)
    match run.rng.below(3) {
      _ if run.mishaps.has_retirements and run.rng.chance(0.05) => {
        had = model.surviving()
        model.retire(ids)
        losses = run.simulation.play(:retire(ids))
          .lines()
          .filter(line => line.starts_with("  Lost: "))
          .map(line => "{line.cut_last(' ').1 else ""}")
        expect losses == had.filter(text => not model.surviving().has(text))
      }
      0 => {
        model.switch_on(ids)
        _ = run.simulation.play(:on(ids))
      }
      1 => {
        model.switch_off(ids)
        _ = run.simulation.play(:off(ids))
      }
      else => {
        if model.is_open() and model.on.has(ids[0]) { model.post("{step}") }
        _ = run.simulation.play(:post(ids[0], "{step}"))
      }
    }

    expect run.simulation.cluster.receipts.map(receipt => receipt.text) == model.texts
    for host in run.simulation.cluster.hosts {
      if not model.on.has(host.id) {
        expect host.phase is :off
      } else if model.is_open() {
        expect host.phase is :available
        expect host.record.board().map(((_, post)) => post.text) == model.surviving()
      } else {
        expect host.phase is :returning
        expect not host.awaited().is_empty() and not host.awaited().any(id => model.on.has(id))
        if model.on.has_any(model.last_group) {
          expect Set.of(host.awaited()) == model.needed().difference(model.on)
        }
      }
    }
  }
}

// Whether the action leaves every host, link and message as it was.
fn changes_nothing(simulation: Simulation, action: Action) -> Bool {
  var played = simulation
  _ = played.play(action)
  played.cluster.hosts == simulation.cluster.hosts
    and played.held == simulation.held
    and played.cluster.in_flight == simulation.cluster.in_flight
}

// What happened, without the waits or the hosts that an acknowledgment counts.
fn events_in(story: Str) -> Text {
  story.lines()
    .filter(line => not line.contains(" wait"))
    .map(line => "{line.cut_text(", stored at ").0}\n")
    .join("")
}

test "lines that change something play as they always have, seed for seed" {
  (cuts_short, pinned) = each((false, u32(1580875449)), (true, u32(3101562231)))
  var checksum = u32(0)
  for_each_run(Runs { count: 200 }, (edit run) => {
    for step in 0..80 {
      action = run.any_action(step)
      if changes_nothing(run.simulation, action) { continue }
      story = if cuts_short { run.play_roughly(action) } else { run.simulation.play(action) }
      checksum = crc.crc32(checksum, events_in(story))
    }
  })

  expect checksum == pinned
}

test "a line that changes nothing never changes the rest of a script" {
  var kinds_left_out = Set<Text>()
  for_each_run(Runs { count: 300 }, (edit run) => {
    var pruned = copy run.simulation
    for step in 0..80 {
      // Rough runs release only links that are held.
      action = if run.rng.chance(0.05) {
        Action.release(Link { from: ann, to: bo })
      } else {
        run.any_action(step)
      }

      if changes_nothing(run.simulation, action) {
        _ = run.simulation.play(action)
        kinds_left_out.add(script.line_for(action, host_names).cut(' ').0)
      } else {
        expect run.simulation.play(action) == pruned.play(action)
      }
    }
  })

  // Each of the script's commands was left out somewhere.
  expect kinds_left_out.size == 9
}
