// All the hosts, and the network between them. Each method is one step, and the caller chooses
// which comes next, so a packet can be delayed for any time and a host can go off at any moment.
import ./host { Duty, Host, Receipt, Report }
import ./record { HostId, Run }

// A crash notice comes from the network, and says that a run of the packet's `from` has ended.
pub type Body = report(Report) | crash_notice(Run)

pub data Packet { from: HostId, to: HostId, body: Body }

pub type Cluster {
  pub readonly hosts: List<Host>,
  pub readonly in_flight: List<Packet>,
  pub readonly receipts: List<Receipt>,  // One for each acknowledged post. No host reads these.
}

pub fn Cluster.new(host_count: Size) -> Cluster {
  require host_count > 0

  Cluster {
    hosts: List.filled_by(host_count, id => Host(id, host_count)),
    in_flight: [],
    receipts: [],
  }
}

pub fn Cluster.is_open(self) -> Bool { @hosts.any(host => host.phase is :available) }

fn latest_ended_run(host: Host) -> Run {
  if host.phase is :off { host.run } else { host.run - 1 }
}

pub fn Cluster.switch_off(edit self, id: HostId) {
  @hosts[id].switch_off()
  for other in 0..@hosts.size { @send_crash_notice(id, other) }
}

// The host is told of the crashes that it missed, with the usual delays.
pub fn Cluster.switch_on(edit self, id: HostId) {
  @hosts[id].switch_on()
  for other in 0..@hosts.size { @send_crash_notice(other, id) }
}

fn Cluster.send_crash_notice(edit self, from: HostId, to: HostId) {
  run = latest_ended_run(@hosts[from])
  if run > 0 and from != to and @hosts[to].phase is not :off {
    @in_flight.push(Packet { from, to, body: :crash_notice(run) })
  }
}

pub fn Cluster.post(edit self, id: HostId, text: Str) { @hosts[id].take_post(text) }

// A packet is lost if its host is off when it arrives.
pub fn Cluster.deliver(edit self, index: Size) {
  packet = @in_flight.swap_remove(index)
  edit receiver = @hosts[packet.to]
  if receiver.phase is :off { return }
  match packet.body {
    :report(report) => receiver.receive_report(report)
    :crash_notice(run) => receiver.receive_crash_notice(packet.from, run)
  }
}

pub fn Cluster.discard(edit self, index: Size) { _ = @in_flight.swap_remove(index) }

// Has a host do its next duty, if it has one, and returns what that was.
pub fn Cluster.work(edit self, id: HostId) -> Duty? {
  duty = try @hosts[id].next_duty()
  match duty {
    :join => @hosts[id].join()
    :become_available => @hosts[id].become_available()
    :mourn(other) => @hosts[id].mourn(other)
    :acknowledge => @receipts.push(@hosts[id].acknowledge())
    :report_to(other) => {
      report = @hosts[id].report_to(other)
      @in_flight.push(Packet { from: id, to: other, body: :report(report) })
    }
  }

  duty
}
