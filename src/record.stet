// What a host keeps on its disk: the posts, which hosts were running alongside it, and which it has
// heard are retired.
//
// Every part of a record only grows, so two records combine by taking the larger of each part, and
// it doesn't matter how late an update arrives, or in what order.

// A host's position in the list of hosts.
pub type HostId = Size

// A run lasts from when a host is switched on until it goes off. Each host numbers its own from 1,
// and 0 stands for no run.
pub type Run = Size

pub data Post {
  text: Text,
  stamp: Size,  // How many posts its host held when it took this one.
}

// What a record says about one host.
pub data Entry {
  joined: Run = 1,         // Its latest run that asked to serve the board.
  mourned: Run = 0,        // Its latest run that an available host has outlived.
  posts: List<Post> = [],  // The posts that were written there, oldest first.
}

// An entry as it's sent to another host, which is thought to have the first `skipped` posts.
pub data Update { joined: Run, mourned: Run, skipped: Size, posts: List<Post> }

pub fn Update.post_count(self) -> Size { @skipped + @posts.size }

// Whether the update carries all of the entry, apart from the posts that it skips.
pub spec fn Update.describes(self, entry: Entry) -> Bool {
  @joined == entry.joined
    and @mourned == entry.mourned
    and @skipped + @posts.size == entry.posts.size
    and every at in 0..@posts.size { @posts[at] == entry.posts[@skipped + at] }
}

// Whether the entry has the larger of each part of the other two, and nothing else.
pub spec fn Entry.is_combination(self, before: Entry, update: Update) -> Bool {
  @joined == max(before.joined, update.joined)
    and @mourned == max(before.mourned, update.mourned)
    and update.skipped <= before.posts.size
    and @posts.size == max(before.posts.size, update.skipped + update.posts.size)
    and every at in 0..@posts.size {
      @posts[at]
        == if at < before.posts.size { before.posts[at] } else { update.posts[at - update.skipped] }
    }
}

fn Entry.update(self, already_held: Size) -> Update {
  claim result.describes(self) and result.skipped <= already_held

  skipped = min(already_held, @posts.size)
  Update { joined: @joined, mourned: @mourned, skipped, posts: @posts[skipped..] }
}

fn Entry.is_behind(self, update: Update) -> Bool {
  @joined < update.joined or @mourned < update.mourned or @posts.size < update.post_count()
}

fn Entry.combine(edit self, update: Update) {
  require update.skipped <= @posts.size
  claim @is_combination(old self, update)

  @joined = max(@joined, update.joined)
  @mourned = max(@mourned, update.mourned)
  overlap = @posts.size - update.skipped
  if overlap < update.posts.size { @posts.extend(update.posts[overlap..]) }
}

pub type Record {
  pub readonly entries: List<Entry>,
  pub readonly retired: List<HostId> = [],  // The hosts that are known to be gone for good.
}

// The record of a new board, where every host is in its first run.
pub fn Record.new(host_count: Size) -> Record {
  Record { entries: List.filled(host_count, Entry {}) }
}

// Whether the host joined and nobody is known to have outlived it. On an open board, that means it
// has to store each post. After an outage, it means that the host could have failed last.
pub fn Record.lists(self, host: HostId) -> Bool { @entries[host].joined > @entries[host].mourned }

pub fn Record.listed(self) -> List<HostId> { @hosts_where(host => @lists(host)) }

// The news may be late, so a host can be retired before every record knows.
pub fn Record.knows_retired(self, host: HostId) -> Bool { @retired.has(host) }

pub fn Record.hosts_where(self, is_wanted: fn(HostId) -> Bool) -> List<HostId> {
  var hosts = List<HostId>()
  for host in 0..@entries.size {
    if is_wanted(host) { hosts.push(host) }
  }

  hosts
}

pub fn Record.post_count(self) -> Size { @entries.sum(entry => entry.posts.size) }

// Two records have the same posts as far as both go, so it's enough to count them.
pub fn Record.lacks_posts_of(self, other: Record) -> Bool {
  any host, entry in @entries { entry.posts.size < other.entries[host].posts.size }
}

pub fn Record.join(edit self, host: HostId, run: Run) { @entries[host].joined = run }

pub fn Record.mourn(edit self, host: HostId, run: Run) { @entries[host].mourned = run }

pub fn Record.note_retirements(edit self, hosts: [HostId]) {
  claim every host in hosts { @retired.has(host) }
  claim every host in old @retired { @retired.has(host) }
  claim every host in @retired { (old @retired).has(host) or hosts.has(host) }

  for host in hosts { @retired.push_unique(host) }
}

pub fn Record.add_post(edit self, host: HostId, text: Str) {
  stamp = @post_count()
  @entries[host].posts.push(Post { text, stamp })
}

// This record, for a host that holds `already_held[i]` of the posts that were written at host i.
pub fn Record.updates(self, already_held: [Size]) -> List<Update> {
  claim result.size == @entries.size
  claim every host in 0..@entries.size { result[host].describes(@entries[host]) }
  claim every host in 0..@entries.size {
    host < already_held.size and result[host].skipped <= already_held[host]
  }

  List.filled_by(@entries.size, host => @entries[host].update(already_held[host]))
}

// Whether the updates bring every post that their record has and this one lacks. Records combine
// whole or not at all, so nobody learns that a host was outlived without also getting its posts.
pub fn Record.can_combine(self, updates: [Update]) -> Bool {
  every host in 0..@entries.size { updates[host].skipped <= @entries[host].posts.size }
}

pub fn Record.is_behind(self, updates: [Update]) -> Bool {
  claim result or every host, entry in @entries {
    host < updates.size
      and updates[host].joined <= entry.joined
      and updates[host].mourned <= entry.mourned
      and updates[host].skipped + updates[host].posts.size <= entry.posts.size
  }

  any host in 0..@entries.size { @entries[host].is_behind(updates[host]) }
}

pub fn Record.combine(edit self, updates: [Update]) {
  claim @entries.size == old @entries.size and @entries.size <= updates.size
  claim every host in 0..@entries.size {
    @entries[host].is_combination((old @entries)[host], updates[host])
  }

  for host in 0..@entries.size { @entries[host].combine(updates[host]) }
}

// Each post, with the host where it was written. Hosts with the same posts show the same order, and
// a post comes after all that its host held when it was written.
pub fn Record.board(self) -> List<(HostId, Post)> {
  // It has every post that the record holds, and no others.
  claim every host, entry in @entries {
    every post in entry.posts { result.has((host, post)) }
  }

  claim every (host, post) in result { host < @entries.size and @entries[host].posts.has(post) }
  claim result.size == @entries.sum(entry => entry.posts.size)

  var board = List<(HostId, Post)>()
  for host, entry in @entries {
    for post in entry.posts { board.push((host, post)) }
  }

  board.sort_by(((_, post)) => post.stamp)
  board
}
