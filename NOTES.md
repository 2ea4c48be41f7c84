# Notes

## Rules that must always hold
1. The board never reopens while an absent host that isn't retired might hold newer acknowledged
   posts.
2. A returning host copies every missing post before it is counted as available, so an acknowledged
   post that isn't lost can be read, unchanged, at every available host, however late messages are.
3. An acknowledged post is lost only when the last host that holds it is retired, and then the user
   is told.
4. Every wait names the hosts that could end it. While the board is open, a returning host's wait
   always mentions an available host.
5. The board keeps taking posts down to a single survivor.
6. Once the hosts that could have failed last are all back, the board reopens without the others.
   If one of them is retired, it takes a fresh answer from every remaining host.
7. With every remaining host on and no link held, the board is open.
8. A message that was dropped never arrives, and a `drop` keeps the messages on every other link.
9. A line that leaves every host, link and message as it was never changes the rest of a script.
10. Every post is answered at once, by a refusal, its acknowledgment or its host's wait.

## Other rules

### Restarts
- A host counts as one that could have failed last from when it joins, even if it goes off before
  it's available or is retired, until an available host hears that it has gone. So a late crash
  notice can make the board wait for a host that really went down earlier. A visit during an outage
  isn't a join, unless a late message makes the visitor think that the board is open or that all it
  needs are back.
- A host that goes off before it has confirmed another's return is waited for again. So if no
  message is late, those that could have failed last have to be on together. Otherwise some may be
  off again by the time that the board reopens.
- An answer is fresh if it confirms this return, and its sender knew of every retirement that the
  returning host knows of. So each new retirement makes that host ask everyone again, even if the
  retired host had answered it.
- A restart says that the last hosts' copies are combined only if the reopened board has all their
  posts. Otherwise it names the ones that hold unacknowledged posts which the board lacks.

### Waits
- A returning host's wait names the hosts whose answers it needs, by the records combined so far,
  and leaves out those that are back while any is absent. So it may move on to a host that joined
  later, and a host that wasn't named can end it, as in examples/latecomer.txt. If the board is open
  and it names no available host, it ends by listing them all. A wait for posts names the hosts that
  hold up the oldest, and counts the posts if there are two or more.
- A wait is told whenever its words change, and again after each `on`, `off`, `retire` or `status`,
  even a refused or needless one. A post that isn't acknowledged at once is always followed by its
  host's wait, even in the same words.
- "On, but delayed" means that the host's answer hasn't come. That may be because a link is held, or
  because that host is waiting too.

### Posts
- An acknowledgment names the hosts that its own host's record lists, even those that are off, but
  none that's retired, whether or not the notice has come.
- A read shows all that the host holds, and neither hides nor marks unacknowledged posts. Such a
  post stays on the disks that it reached, so it can be read, be missing after a restart, and appear
  again.
- The board orders posts by how many their hosts held when they were written. Ties go by the order
  of the hosts.
- A post is stored as it's written, but a tab, another control character or a direction mark in it
  is shown as U+FFFD.

### Switching and messages
- Switching on a host that's on, or off one that's off, is reported and changes nothing.
- A message is lost if its host is off when it arrives. One that a host sent before it went off
  still arrives, unless it's dropped or that host has been retired. A returning host is told of the
  crashes and retirements that it missed.
- A held link stays held when either host restarts. Holding it again, or releasing a link that
  isn't held, changes nothing and isn't reported.
- A `drop` makes FROM report again at the release only if it took a message from FROM's present run,
  and both hosts have stayed on since. But every report has all the posts that TO isn't known to
  hold, so a dropped post can reach TO in any later one, from FROM or from another host.

### Retiring
- `retire` first switches off those of its hosts that are on, then reports each host, and then each
  acknowledged post that was lost, in the order acknowledged. Unacknowledged posts go unreported.
- A host stores the news of a retirement with its record. So it passes the news on, and still knows
  after a restart, even if its own notice is held.

### Random runs
- Only its seed repeats a random run, and not a script of its lines. It ends by releasing any held
  link and switching every remaining host on.
- With `--retire N`, a retirement takes the place of a step. The run is cut into N equal stretches,
  and one remaining host is retired in each, so there are fewer than N only if there are fewer
  steps.
