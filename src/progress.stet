// Why no host waits for one that's on, once the packets have all arrived. None of this is compiled.
//
// Whatever one host still has to learn of another is on its way: it's in flight, or its sender owes
// a report. Every step keeps that true, except for one that drops a packet which is still needed.
import ./cluster { Packet }
import ./host { Host }
import ./safety { ended, noticed }

pub spec fn is_on(host: Host) -> Bool { host.phase is not :off }

pub spec fn is_notice_of(packet: Packet, from: Host, to: Host) -> Bool {
  packet.from == from.id
    and packet.to == to.id
    and packet.body is :crash_notice(run)
    and run == ended(from)
}

// Whether `to` knows of the latest crash of `from`, or will when the packets arrive.
pub spec fn gets_notice(from: Host, to: Host, packets: [Packet]) -> Bool {
  from.id == to.id
    or not is_on(to)
    or noticed(to, from.id) >= ended(from)
    or any packet in packets { is_notice_of(packet, from, to) }
}

pub spec fn notices_flow(hosts: [Host], packets: [Packet]) -> Bool {
  every from in 0..hosts.size {
    every to in 0..hosts.size { gets_notice(hosts[from], hosts[to], packets) }
  }
}
