// What the network carries, and the links that it travels on.
import ./host { Report }
import ./record { HostId, Run }

// One direction between two hosts. It carries the reports that `from` sends to `to`, the notices to
// `to` that `from` has crashed or is retired, and a drop notice if its reports have been dropped.
// Holding the link delays all of those.
pub data Link { from: HostId, to: HostId }

// The runs at the two ends of a link. It lasts until either host goes off.
pub data Connection { from_run: Run, to_run: Run }

// Hosts send only reports. The notices come from the network.
pub type Body =
  | report(Report)
  | crash_notice(Run)        // This run of the link's `from` has ended.
  | retirement_notice        // The link's `from` is gone for good.
  | drop_notice(Connection)  // Reports were dropped while both hosts were in these runs.

pub data Packet { link: Link, body: Body }

// A drop notice takes the place of the dropped reports, so that it's held for as long as they would
// have been. But it's their sender that has to report again, so the notice goes back to `from`.
pub fn Packet.receiver(self) -> HostId {
  if @body is :drop_notice(_) { @link.from } else { @link.to }
}

// If the packet is a report on this link, the run that sent it.
pub fn Packet.reporting_run(self, link: Link) -> Run? {
  if @link == link and @body is :report(report) { report.run } else { none }
}
