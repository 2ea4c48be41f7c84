// Messages that are late, as their link is held or their action was cut short.
import ../packet { Link }
import ../simulation { Simulation }
import ./helpers { after, ann, bo, cy, dee, host_names, play_all }

test "a held link delays posts without piling up reports" {
  link = Link { from: bo, to: ann }
  var simulation = after([:off([cy, dee]), :hold(link)])
  expect simulation.play(:post(ann, "first"))
    == "  ann waits for bo (on, but delayed) to store a post, or to be reported down.\n"
  expect simulation.play(:post(ann, "second"))
    == "  ann waits for bo (on, but delayed) to store the first of 2 posts, or to be reported down.\n"
  expect simulation.cluster.in_flight.size == 1
  expect simulation.play(:release(link)) == """
      ann acknowledges "first", stored at ann and bo.
      ann acknowledges "second", stored at ann and bo.

    """
}

test "a held link keeps its report for one host when another is sent one" {
  link = Link { from: ann, to: cy }
  simulation =
    after([:off([bo]), :hold(link), :on([bo]), :release(link)], host_count: 3, seed: each(1..=20))
  expect simulation.cluster.hosts.all(host => host.phase is :available)
}

test "two held links to one host each keep their report" {
  links = [Link { from: bo, to: ann }, Link { from: cy, to: ann }]
  var simulation = after([:hold(links[0]), :hold(links[1]), :post(ann, "hi"), :release(links[0])])
  expect simulation.play(:release(links[1]))
    == "  ann acknowledges \"hi\", stored at ann, bo, cy and dee.\n"
}

test "a held link stays held through restarts, and keeps what was sent before them" {
  link = Link { from: ann, to: bo }
  var simulation = after([:off([cy, dee]), :hold(link), :post(ann, "hi"), :off([ann, bo])])
  play_all(edit simulation, [:on([ann]), :off([ann]), :on([bo])])
  expect simulation.cluster.hosts[bo].record.post_count() == 0
  expect simulation.play(:release(link)).starts_with("  bo copies 1 missing post from ann.\n")
}

test "a link that's held twice is held until it's released once" {
  link = Link { from: ann, to: bo }
  var simulation =
    after([:off([bo, cy, dee]), :hold(link), :hold(link), :post(ann, "a"), :post(ann, "b")])
  expect simulation.play(:on([bo])).ends_with(
    "  bo waits for ann (on, but delayed), cy (off) and dee (off), which might hold newer posts.\n"
  )
  expect simulation.play(:release(link)).starts_with("  bo copies 2 missing posts from ann.\n")
}

test "an action that's cut short delivers just so many packets" {
  // The hosts go off together, so their six crash notices reach nobody and cause no reports.
  count = each(0..=6)
  var simulation = Simulation(host_names[..4], 1)
  _ = simulation.play(:off([ann, bo, cy, dee]), count)
  expect simulation.cluster.in_flight.size == 6 - count
}
