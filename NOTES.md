# Notes

## Open questions about the spec
- **Which hosts "could end" a wait?** A returning host can't know what happened after it went down,
  so strictly any absent host could. A wait here names the hosts that could have failed last, by
  the records combined so far, and that haven't answered. When one of them returns, its record may
  name a host that joined later, and the wait moves on to that one. A host that wasn't named can
  end the wait too, if its record shows that it outlived those that were. In
  examples/latecomer.txt, ann's first wait names only bo, yet bo doesn't end it and cy alone does.
  Should a wait also name the absent hosts that might have rejoined since?
- **What becomes of a post that was never acknowledged?** It stays on the disks that it reached, and
  spreads when one of those hosts returns. So it can be read, be missing after a restart, and then
  appear again, ahead of later posts. Only acknowledged posts are promised. Should a read hide the
  others, or mark them?
- **How many hosts should it handle?** There's no limit, and it's built for a handful. When many
  return at once, each sends its record to all the others whenever that changes, and every copy is
  kept until it arrives. 16 hosts that missed 20,000 posts need about 0.8 GB, and a random run of
  120 hosts about 4 GB. Dropping replaced messages on every link should need less, but would stop
  one host's messages from overtaking each other. Is that wanted, or a limit?

## Rules that must always hold
1. The board never reopens while an absent host might hold newer acknowledged posts.
2. A returning host copies every missing post before it is counted as available, so an
   acknowledged post can be read, unchanged, at every available host.
3. Every wait names the hosts that could end it.
4. The board keeps taking posts down to a single survivor.
5. Once the hosts that could have failed last are all back, the board reopens without the others.

## Other rules
- A host reopens the board once all that could have failed last have confirmed its return. One that
  goes off before confirming is waited for again. If no message is late, they have to be on
  together. Otherwise some may be off again by the time that the board reopens.
- A host counts as one that could have failed last until an available host has heard of its crash.
  So a late crash notice can make the board wait for a host that really went down earlier.
- A host that goes off after joining, but before it's available, counts as one that could have
  failed last until an available host outlives it. A visit during an outage doesn't count, unless a
  late message makes the visitor think that the board is open or that the last group is back.
- A restart says that the last hosts' copies are combined only if the reopened board has all their
  posts. Otherwise it names the ones that hold unacknowledged posts which the board lacks.
- In a wait, "on, but delayed" means that the host's answer hasn't come. That may be because a link
  is held, or because that host is waiting too.
- A host that isn't available refuses both posts and reads.
- A read shows all that the host holds, which may include posts that aren't yet acknowledged.
- A post is stored as it's written, but a tab, another control character or a direction mark in it
  is shown as U+FFFD.
- A post comes after all that its host held when it was written. Ties go by the order of the hosts.
- A host acknowledges its posts in order, and never one that it took before it last went off.
- A message is lost if its host is off when it arrives. One that a host sent before it went off
  still arrives. A returning host is told of the crashes that it missed.
- A held link stays held when either host restarts. Holding it again, or releasing a link that
  isn't held, changes nothing and isn't reported.
- Switching on a host that's on, or off one that's off, is reported and changes nothing.
- A random run doesn't always let messages arrive between actions, so only its seed repeats it, and
  not a script of its lines. It ends by releasing any held link and switching every host on.
- Disks are simulated, so nothing is kept from one run of the command to the next.
