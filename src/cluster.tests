import random

fn Cluster.finish_work(edit self, id: HostId) {
  while @work(id) is not none { @expect_no_lost_posts() }
}

fn Cluster.settle(edit self, edit rng: random.Rng) {
  for id in 0..@hosts.size { @finish_work(id) }
  while not @in_flight.is_empty() {
    index = rng.below(@in_flight.size)
    receiver = @in_flight[index].receiver()
    @deliver(index)
    @finish_work(receiver)
  }
}

fn Cluster.expect_no_lost_posts(self) {
  for host in @hosts {
    if host.phase is not :available { continue }
    for receipt in @receipts { expect has_post(host, receipt) == not @lost.has(receipt) }
  }
}

fn has_post(host: Host, receipt: Receipt) -> Bool {
  host.record.entries[receipt.host].posts.get(receipt.position)?.text == receipt.text
}

fn Cluster.remaining(self) -> List<Host> { @hosts.filter(host => not host.is_retired) }

fn Cluster.retire_someone(edit self, edit rng: random.Rng) {
  remaining = @remaining().map(host => host.id)
  if remaining.size == 1 { return }
  id = remaining[rng.below(remaining.size)]
  if @hosts[id].phase is not :off { @switch_off(id) }
  @retire(id)
  expect @lost == @receipts.filter(receipt => not @remaining().any(host => has_post(host, receipt)))
}

// Crashes come between any two steps, and a report may die with the run that sent it.
fn Cluster.take_random_step(edit self, edit rng: random.Rng, calm: Int) {
  id = rng.below(@hosts.size)
  phase = @hosts[id].phase
  match rng.below(5 + calm) {
    0 => if phase is not :off { @switch_off(id) }
    1 | 2 => if phase is :off and not @hosts[id].is_retired { @switch_on(id) }
    3 => if phase is :available { @post(id, "post {rng.next()}") }
    4 => if @in_flight.find_where(packet => @is_orphan(packet)) is some(index) { @discard(index) }
    else => if @in_flight.is_empty() or rng.chance(0.5) {
      _ = @work(id)
    } else {
      @deliver(rng.below(@in_flight.size))
    }
  }
}

fn Cluster.is_orphan(self, packet: Packet) -> Bool {
  packet.body is :report(report) and report.run <= latest_ended_run(@hosts[packet.link.from])
}

// Runs the check on many clusters, each after its own stretch of random steps.
fn after_turmoil(retires_hosts: Bool, check: fn(edit Cluster, edit random.Rng)) {
  for seed in 0..600 {
    var rng = random.new(seed), cluster = Cluster(1 + seed % 5)
    calm = 5 << rng.below(5)
    for _ in 0..rng.below(1500) {
      if retires_hosts and rng.chance(0.002) { cluster.retire_someone(edit rng) }
      cluster.take_random_step(edit rng, calm)
      cluster.expect_no_lost_posts()
    }

    check(edit cluster, edit rng)
  }
}

fn Cluster.expect_full_recovery(edit self, edit rng: random.Rng) {
  for host in @remaining() {
    if host.phase is :off { @switch_on(host.id) }
  }

  @settle(edit rng)
  remaining = @remaining()
  for host in remaining {
    expect host.phase is :available and host.unacknowledged_count() == 0
    expect host.record.board() == remaining[0].record.board()
  }
}

test "no acknowledged post is lost, and everyone ends up with the same board" {
  var receipt_count = 0, outage_count = 0
  after_turmoil(each(false, true), (edit cluster, edit rng) => {
    receipt_count += cluster.receipts.size
    if not cluster.is_open() { outage_count += 1 }
    cluster.expect_full_recovery(edit rng)
  })

  // The runs would show little if they had no posts or no outages.
  expect receipt_count > 1000 and outage_count > 100
}

test "while one host is available, every host that's on becomes so, and posts are acknowledged" {
  after_turmoil(each(false, true), (edit cluster, edit rng) => {
    if not cluster.is_open() { return }
    cluster.settle(edit rng)
    for id in 0..cluster.hosts.size {
      if cluster.hosts[id].phase is not :off { cluster.post(id, "at once") }
    }

    cluster.settle(edit rng)
    expect cluster.hosts.all(host => host.phase is :off or host.unacknowledged_count() == 0)
  })
}

test "a returning host copies even the unacknowledged posts of those that it lists" {
  var return_count = 0
  after_turmoil(each(false, true), (edit cluster, edit rng) => {
    id = cluster.hosts.find_where(host => host.phase is :off and not host.is_retired) else return
    cluster.switch_on(id)
    before = cluster.hosts
    for _ in 0..500 {
      if cluster.hosts[id].phase is :returning { cluster.take_random_step(edit rng, 100) }
    }

    if cluster.hosts[id].phase is not :available { return }
    return_count += 1
    record = cluster.hosts[id].record
    for other in record.listed() {
      if cluster.hosts[other].is_retired { continue }
      expect before[other].record.board().all(post => record.board().has(post))
    }
  })

  expect return_count > 50
}

test "a host with nothing left to do is waiting exactly when it names someone" {
  after_turmoil(each(false, true), (edit cluster, edit rng) => {
    id = rng.below(cluster.hosts.size)
    cluster.finish_work(id)
    host = cluster.hosts[id]
    is_waiting =
      host.phase is :returning or (host.phase is :available and host.unacknowledged_count() > 0)
    expect host.awaited().is_empty() == not is_waiting
  })
}

test "switching on only the hosts that a wait names ends it" {
  var wait_count = 0
  after_turmoil(each(false, true), (edit cluster, edit rng) => {
    cluster.settle(edit rng)
    waiting = cluster.hosts.find_where(host => host.phase is :returning) else return
    wait_count += 1
    while cluster.hosts[waiting].phase is :returning {
      named = cluster.hosts[waiting].awaited()
      expect not named.is_empty()
      for id in named {
        expect cluster.hosts[id].phase is :off
        cluster.switch_on(id)
      }

      cluster.settle(edit rng)
    }
  })

  expect wait_count > 50
}

test "nothing that a retired host sent arrives, so a post that only it held is lost" {
  var rng = random.new(each(1..=5)), cluster = Cluster(2)
  cluster.switch_off(0)
  cluster.post(1, "only here")
  cluster.settle(edit rng)
  cluster.switch_on(0)
  cluster.finish_work(0)
  cluster.deliver(cluster.in_flight.size - 1)
  cluster.finish_work(1)
  expect cluster.in_flight.any(
    packet => packet.body is :report(report) and report.updates[1].posts.size == 1
  )

  cluster.switch_off(1)
  cluster.retire(1)
  cluster.settle(edit rng)
  expect cluster.lost == [Receipt { host: 1, position: 0, text: "only here" }]
  expect cluster.is_open() and cluster.hosts[0].record.post_count() == 0
}

// Host 0 has taken a post, and the report that carried it to host 1 has been dropped.
fn after_dropped_post() -> Cluster {
  var cluster = Cluster(2)
  cluster.post(0, "dropped")
  cluster.finish_work(0)
  cluster.drop_reports(Link { from: 0, to: 1 })
  expect cluster.in_flight.all(packet => packet.body is not :report(_))
  cluster
}

test "a host that stays on reports afresh after a drop, so its post is acknowledged" {
  var rng = random.new(1), cluster = after_dropped_post()
  cluster.settle(edit rng)
  expect cluster.receipts == [Receipt { host: 0, position: 0, text: "dropped" }]
}

test "nothing is sent again if either host has gone off since the drop" {
  var cluster = after_dropped_post()
  id = each(0, 1)
  cluster.switch_off(id)
  if each(false, true) { cluster.switch_on(id) }
  cluster.finish_work(0)
  before = cluster.hosts
  cluster.deliver(0)
  expect cluster.hosts == before
}

test "a drop leaves a notice only for a report of the present run, to a host that's on" {
  var cluster = Cluster(2)
  cluster.post(0, "dropped")
  cluster.finish_work(0)
  (id, returns) = each((0, false), (0, true), (1, false))
  cluster.switch_off(id)
  if returns { cluster.switch_on(id) }
  cluster.drop_reports(Link { from: 0, to: 1 })
  expect cluster.in_flight.size == 1 and cluster.in_flight[0].body == :crash_notice(1)
}

test "drops don't pile up notices" {
  var cluster = after_dropped_post()
  cluster.post(0, "dropped too")
  cluster.finish_work(0)
  cluster.drop_reports(Link { from: 0, to: 1 })
  expect cluster.in_flight.size == 1
}

test "whichever reports are dropped, everyone ends up available with the same board" {
  var drop_count = 0
  after_turmoil(each(false, true), (edit cluster, edit rng) => {
    for _ in 0..200 {
      cluster.take_random_step(edit rng, 100)
      if rng.chance(0.2) and rng.choice(cluster.in_flight) is some(packet) {
        if packet.body is :report(_) { drop_count += 1 }
        cluster.drop_reports(packet.link)
      }

      cluster.expect_no_lost_posts()
    }

    cluster.expect_full_recovery(edit rng)
  })

  expect drop_count > 1000
}
