// Does all of a host's duties, and returns the reports that it sent to one other host.
fn Host.reports_for(edit self, wanted: HostId) -> List<Report> {
  var reports = List<Report>()
  while @next_duty() is some(duty) {
    match duty {
      :join => @join()
      :become_available => @become_available()
      :mourn(other) => @mourn(other)
      :acknowledge => _ = @acknowledge()
      :report_to(other) => {
        report = @report_to(other)
        if other == wanted { reports.push(report) }
      }
    }
  }

  reports
}

// Returns whether there was anything to send.
fn send(edit from: Host, edit to: Host) -> Bool {
  reports = from.reports_for(to.id)
  for report in reports { to.receive_report(report) }
  not reports.is_empty()
}

fn talk(edit first: Host, edit second: Host) {
  while send(edit first, edit second) or send(edit second, edit first) {}
}

fn Host.restart(edit self) {
  @switch_off()
  @switch_on()
}

test "a post is acknowledged once every listed host has stored it" {
  var ann = Host(0, 2), bo = Host(1, 2)
  ann.take_post("hello")
  expect send(edit ann, edit bo) and not ann.may_acknowledge()
  expect send(edit bo, edit ann)
  expect ann.acknowledge() == Receipt { host: 0, position: 0, text: "hello" }
}

test "a sole survivor acknowledges posts, and reopens the board alone" {
  var ann = Host(0, 2)
  ann.take_post("hello")
  ann.receive_crash_notice(1, 1)
  _ = ann.reports_for(1)
  expect ann.unacknowledged_count() == 0

  ann.restart()
  _ = ann.reports_for(1)
  expect ann.phase is :available
}

test "a returning host doesn't take a crash notice to mean that it went down last" {
  var ann = Host(0, 2)
  ann.restart()
  ann.receive_crash_notice(1, 1)
  _ = ann.reports_for(1)
  expect ann.phase is :returning and ann.record.lists(1) and not ann.has_joined()
}

test "two hosts that each saw a different crash reopen the board together" {
  var ann = Host(0, 4), bo = Host(1, 4)
  ann.receive_crash_notice(2, 1)
  bo.receive_crash_notice(3, 1)
  _ = ann.reports_for(1)
  _ = bo.reports_for(0)
  ann.restart()
  bo.restart()
  talk(edit ann, edit bo)
  expect ann.phase is :available and bo.phase is :available
}

test "a returning host gets the missing posts, and is recorded, before it's available" {
  var ann = Host(0, 2), bo = Host(1, 2)
  ann.receive_crash_notice(1, 1)
  ann.take_post("while you were out")
  _ = ann.reports_for(1)
  bo.restart()

  expect send(edit bo, edit ann) and send(edit ann, edit bo)
  expect bo.record.post_count() == 1 and not ann.record.lists(1)
  expect send(edit bo, edit ann)
  expect ann.record.lists(1) and bo.phase is :returning
  talk(edit ann, edit bo)
  expect bo.phase is :available
}

test "a confirmation of an earlier run doesn't count" {
  var ann = Host(0, 2), bo = Host(1, 2)
  ann.take_post("old")
  late = ann.reports_for(1)
  bo.restart()
  for report in late { bo.receive_report(report) }
  _ = bo.reports_for(0)
  expect bo.has_joined() and bo.phase is :returning
}

test "a wait names the listed hosts that are absent, and shrinks as records combine" {
  var ann = Host(0, 4), bo = Host(1, 4)
  bo.receive_crash_notice(2, 1)
  _ = bo.reports_for(0)
  ann.restart()
  bo.restart()
  expect ann.awaited() == [1, 2, 3] and bo.awaited() == [0, 3]

  talk(edit ann, edit bo)
  expect ann.awaited() == [3] and bo.awaited() == [3]
}

test "a post's wait names the hosts that haven't stored it" {
  var ann = Host(0, 3), bo = Host(1, 3)
  expect ann.awaited().is_empty()
  ann.take_post("hello")
  expect ann.awaited() == [1, 2]
  talk(edit ann, edit bo)
  expect ann.awaited() == [2]
}

test "a host never acknowledges a post that it took before it went off" {
  var ann = Host(0, 2), bo = Host(1, 2)
  ann.take_post("old")
  ann.restart()
  talk(edit ann, edit bo)
  expect ann.phase is :available and bo.record.post_count() == 1

  ann.take_post("new")
  expect send(edit ann, edit bo) and send(edit bo, edit ann)
  expect ann.acknowledge() == Receipt { host: 0, position: 1, text: "new" }
}

test "a visitor doesn't join on a late report from a host that it knows has crashed" {
  var ann = Host(0, 2), bo = Host(1, 2)
  ann.receive_crash_notice(1, 1)
  bo.restart()
  expect send(edit bo, edit ann)

  bo.receive_crash_notice(0, 1)
  expect send(edit ann, edit bo)
  _ = bo.reports_for(0)
  expect not bo.has_joined() and bo.awaited() == [0]
}

test "a host's first report carries no posts" {
  var ann = Host(0, 2)
  ann.take_post("hello")
  ann.restart()
  expect ann.reports_for(1).map(report => report.updates[0].posts.size) == [0]
}

test "news of a retirement is kept and passed on, and only an available host outlives the retired" {
  var ann = Host(0, 3), bo = Host(1, 3)
  bo.restart()
  bo.hear_of_retirements([2])
  bo.restart()
  expect send(edit bo, edit ann) and bo.record.knows_retired(2) and bo.record.lists(2)

  talk(edit ann, edit bo)
  expect bo.phase is :available and bo.record.listed() == [0, 1]
}

test "a visitor doesn't join on a report from a host that it knows is retired" {
  var ann = Host(0, 3), bo = Host(1, 3)
  bo.restart()
  expect send(edit bo, edit ann) and send(edit ann, edit bo)

  bo.hear_of_retirements([0])
  _ = bo.reports_for(0)
  expect not bo.has_joined()
}

test "a host that lists a retired one asks even those that it outlived, and copies their posts" {
  var ann = Host(0, 3), bo = Host(1, 3)
  ann.receive_crash_notice(1, 1)
  _ = ann.reports_for(1)
  bo.take_post("only here")
  ann.restart()
  expect ann.awaited() == [2]

  ann.hear_of_retirements([2])
  _ = ann.reports_for(2)
  expect ann.awaited() == [1] and not ann.has_joined()

  bo.restart()
  talk(edit bo, edit ann)
  expect ann.phase is :available and ann.record.post_count() == 1
}

test "an answer isn't fresh if its sender didn't know of a retirement" {
  var ann = Host(0, 3), bo = Host(1, 3), cy = Host(2, 3)
  ann.restart()
  talk(edit ann, edit bo)
  expect ann.has_joined() and ann.awaited() == [2]

  cy.take_post("reaches bo after its answer")
  expect send(edit cy, edit bo)
  ann.hear_of_retirements([2])
  expect ann.awaited() == [1] and not ann.may_become_available()

  talk(edit ann, edit bo)
  expect ann.phase is :available and ann.record.post_count() == 1
}

test "each new retirement calls for new answers, whoever brings the news" {
  var ann = Host(0, 5), bo = Host(1, 5), cy = Host(2, 5)
  cy.hear_of_retirements([3, 4])
  cy.restart()
  ann.restart()
  talk(edit ann, edit bo)
  ann.hear_of_retirements([4])
  bo.restart()
  talk(edit ann, edit bo)
  expect ann.must_ask_everyone() and not ann.needs_answer(1)

  if each(true, false) { ann.hear_of_retirements([3]) } else { _ = send(edit cy, edit ann) }
  expect ann.needs_answer(1) and not ann.needs_answer(3)
}
