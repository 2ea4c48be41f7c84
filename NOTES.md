# Notes

## Open questions about the spec
- **Which hosts "could end" a wait?** A returning host can't know what happened after it went down,
  so strictly any absent host could. A wait here names the hosts that could have failed last, by
  the records combined so far, and that haven't answered. When one of them returns, its record may
  name a host that joined later, and the wait moves on to that one. A host that wasn't named can
  end the wait too, if its record shows that it outlived those that were.
- **What becomes of a post that was never acknowledged?** It stays on the disks that it reached, and
  spreads when one of those hosts returns. So it can be read, be missing after a restart, and then
  appear again. Only acknowledged posts are promised.

## Rules that must always hold
1. The board never reopens while an absent host might hold newer acknowledged posts.
2. A returning host copies every missing post before it is counted as available, so an
   acknowledged post can be read, unchanged, at every available host.
3. Every wait names the hosts that could end it.
4. The board keeps taking posts down to a single survivor.
5. Once the hosts that could have failed last are all back, the board reopens without the others.
