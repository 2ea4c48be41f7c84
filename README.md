# Who Went Down Last

A simulator of a bulletin board that's hosted on home machines. The hosts keep taking posts down to
a single survivor, and after a total outage they work out whose copy is safe to restart from. It
explains each restart, and each wait. A host that's gone for good can be retired.

It's meant for a handful of hosts. There's no limit, but memory grows steeply when many return at
once: a random run of 120 hosts needs about 4 GB.

## Running it

    stet build                               # writes tmp/main
    tmp/main run examples/survivor.txt       # plays a script, from a file or standard input
    tmp/main random --steps 40 --seed 3      # makes up outages, posts and delays
    tmp/main random eve finn gus             # the same, with your own hosts
    tmp/main random --retire 2               # also retires up to 2 hosts along the way

This is part of what the first prints:

    > on bo
      bo is back with 2 posts. Its record lists bo and cy.
      ann copies 1 missing post from bo.
      ann and bo wait for cy (off), which might hold newer posts.
    > post ann Hello?
      Refused: ann isn't available yet.
    > on cy
      cy is back with 3 posts. Its record lists cy.
      cy reopens the board with 3 posts.
        Only cy could have failed last.
        The records show that ann and bo went down earlier.

A script has one of these on each line, and a line that begins with `#` is a comment. After each,
every message that isn't held arrives, in an order that `--seed` decides. A line that changes
nothing, such as `status`, `read` or one that's refused, doesn't change how the rest plays.

| Line | What it does |
|-|-|
| `hosts NAME...` | Comes first, and names the hosts. They all start out available. |
| `off HOST...` | Switches them off at the same moment. |
| `on HOST...` | Switches them back on. |
| `retire HOST...` | Ends them and their disks for good, and tells which acknowledged posts are lost. |
| `post HOST TEXT` | Writes a post at that host. |
| `read HOST` | Shows the board as that host has it. |
| `hold FROM TO` | Delays all that FROM sends to TO, and any notice to TO that FROM has crashed or is retired. |
| `release FROM TO` | Lets those arrive. |
| `drop FROM TO` | Throws away the messages that FROM has on their way to TO. The link has to be held, and stays held. |
| `status` | Shows each host's state and record, and how many posts are lost. |

A host's name is one word, which doesn't begin with `#` and has no control characters.

A held link can keep a returning host from hearing that the board is open. If its wait then names no
available host, it goes on to say where they are. A host with several posts waiting counts them:

    ann waits for bo (off), which might hold newer posts. The board is open at cy, so the wait ends when the delayed messages arrive.
    ann waits for bo (on, but delayed) to store the first of 2 posts, or to be reported down.

At least one host has to remain, so a `retire` that would leave none is refused, and `--retire` has
to be less than the number of hosts. If a retired host could have failed last, the board reopens
with all that survives, once every remaining host has answered:

    > retire bo
      bo is retired.
      Lost: [bo] Just me
      ann reopens the board with 1 post.
        The records can't rule out bo, now retired, so every remaining host has answered.

`drop` shows a host losing what was queued at its modem. It keeps the notices of crashes and
retirements, which come from the network. If both hosts stay on until the link is released, the
sender then reports afresh, so that nobody waits for ever.

To keep a post on its author's disk, hold every link from the author before posting, even those to
hosts that are off. Switch the author off, and only then drop those links. Don't release one before
it's dropped. The post then stays there until the author returns, whatever else happens.

The command exits with 2, and plays nothing, if an option or the script is wrong.

## How it works
Each host's disk has a *record*: the posts, and for each host the latest run in which it joined and
the latest that it was outlived in. It also has the hosts that are known to be retired. The record
*lists* those that joined and weren't outlived. Hosts send each other their records, and combine
them by taking the larger of each part.

- A post is acknowledged once every listed host has stored it.
- Only an available host may record that it has outlived another.
- A returning host joins once it hears from an available host, or finds that it and all the others
  that could have failed last are back. It becomes available once every listed host has stored that
  it joined, and has sent it their posts.
- If its record lists a host that it knows is retired, it needs that from every remaining host. An
  answer then counts only if its sender knew of every retirement that the returning host does, since
  a retired host may have sent it more posts after an earlier answer.

src/host.stet has those rules, and src/cluster.stet the network. src/safety.stet and
src/retirement.stet show why an available host has every acknowledged post that survives, and
src/progress.stet and src/rest.stet show why waits end.

## What's proved and what's tested
**Proved,** for any number of hosts, with crashes and retirements between any two steps, and with
messages that are late, out of order or lost:
- An acknowledged post is lost just when the last host that holds it is retired, and never comes
  back.
- Every available host holds every acknowledged post that isn't lost, word for word. So the board
  never reopens without one, and a returning host isn't available until it has copied them all.
- A retired host stays off, and no message that it sent arrives. No host takes another for retired
  unless it is.
- A post is acknowledged only once it's stored by every host that its own host's record lists.
- Only an available host shows its board, and that board has every acknowledged post that isn't
  lost. The order of its posts is only tested.
- A wait always names at least one other host.
  - A returning host names only hosts whose answer it still needs, and all of those that it doesn't
    know to be back. They're hosts that its record lists. If that lists one that it knows is
    retired, they can be any that it doesn't know to be retired.
  - A host with posts waiting names just the listed hosts that aren't known to have the oldest.

**Proved** of the simulator, whatever links were held or dropped from, and whichever hosts went off
or were retired before:
- Nothing crosses a link from its `hold` until its `release`, and holding one loses nothing that's
  needed to end a wait.
- `drop` takes every message off its link if that's held, and none if it isn't. It keeps the notices
  and all that's on other links, and changes no host.
- A dropped message never arrives. But the posts in it still can: while its sender stays on, any
  news, such as a post or another host going off, may make it send them again. So may its return.
- A script's line that leaves every host, link and message as it was uses up none of the seed's
  numbers. That the later lines then print just what they would without it is only tested.
- After an action, if no link is held and the messages weren't cut short, as a random run may do:
  - If the board is open, even at a single host, every host that's on is available, has the same
    posts as the others, and has no post still waiting. That a post stops waiting only when it's
    acknowledged, or when its host goes off, is only tested.
  - If it's closed, every host that's on has a record that lists a host that's off or retired, and
    its wait names only remaining hosts that are off. With every remaining host on, the board is
    open.
- `retire` retires just the hosts that it names, unless none would be left, and then it retires
  none. No other action retires a host, so a run without it loses no acknowledged post.
- The posts that are picked out to be reported as lost are just the acknowledged ones that are lost.
- Announcements that the board has closed and that it has reopened take turns, and after each action
  the latest is true. A host is "available again" only while the board is announced as open. That
  there's never a needless pair of "closed" and "reopens" is only tested.
- A status's first line says that the board is open if a host is available, and closed if none is.

The proofs take each write to a host's disk to be whole and permanent, as it is in the simulator.
They don't rule out a panic, or hosts that go on sending messages for ever. They don't cover
reading the script or printing, so the lines that tell of all this are only tested, apart from how a
status begins.

**Only tested,** on examples and random runs:
- The board reopens as soon as the hosts that really went down last are back, or if one of them is
  retired, as soon as every remaining host is. That's compared with a model that knows who they
  were, in runs where no message is delayed.
- Each loss is reported once, in the order acknowledged, and counted in the status.
- A seed plays as it always has, in random runs and in scripts whose lines all change something.
  What happens in 400 rough runs is pinned, and so is all that twenty random runs and twenty scripts
  print.
- While the board is open, a returning host's wait mentions an available host.
- Every post is answered at once, by a refusal, its acknowledgment or its host's wait, and that wait
  counts the posts that are waiting.
- An acknowledgment names every available host, and no retired one.
- The drop itself makes its sender report afresh only if both hosts stay on until the release.
- The way above to keep a post on its author's disk works, with any other actions between its steps
  and after them.
- With no link held, switching on the hosts that a wait names, and any that it goes on to name, ends
  it.
- A returning host also copies the unacknowledged posts that the remaining hosts it lists held when
  it came back.
- A post at an available host is taken. A host acknowledges its posts in order, once each, and none
  from before it last went off.
- All hosts end up showing the same order, in which a post follows all that its host held.
- `on`, `off`, `post` and `read` act on the hosts that they name.
- The rest of the explanations, including the line that tells of a wait, and a restart's reasons. A
  reader in the tests checks each line against the hosts, with links held and messages cut short,
  and has to end each action knowing how things stand.
- Reading a script, the options, and the actions that a random run makes up.
