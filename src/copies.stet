// Why a post reads the same at every host: each holds the beginning of the list that's kept by the
// host where the posts were written. None of this is compiled.
import ./host { Host, Report }
import ./record { Post }

// The posts that were written at x, as far as this host has them.
pub spec fn posts_from(host: Host, x: Int) -> [Post] {
  if 0 <= x < host.record.entries.size { host.record.entries[x].posts } else { [] }
}

// Whether `part` is what `whole` has after its first `skipped` posts, or the beginning of that.
pub spec fn is_part_of(part: [Post], skipped: Size, whole: [Post]) -> Bool {
  skipped + part.size <= whole.size and every at in 0..part.size { part[at] == whole[skipped + at] }
}

pub spec fn has_true_copies(host: Host, hosts: [Host]) -> Bool {
  every x in 0..hosts.size { is_part_of(posts_from(host, x), 0, posts_from(hosts[x], x)) }
}

pub spec fn carries_true_copies(report: Report, hosts: [Host]) -> Bool {
  report.updates.size == hosts.size and every x, update in report.updates {
    is_part_of(update.posts, update.skipped, posts_from(hosts[x], x))
  }
}
