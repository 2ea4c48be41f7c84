# Who Went Down Last

This program simulates a bulletin board that's hosted on a few home machines, which are often all
switched off. The hosts keep taking posts down to a single survivor. After a total outage they work
out whose copy is safe to restart from, so that the board never reopens without a post that it has
promised to keep. You say what happens to the hosts, and the program explains each restart and each
wait.

It uses these words:
- A host is **available** when it's on and has caught up. Only then does it take posts and show the
  board. The board is **open** while any host is available, and **closed** when none is.
- A host is **returning** from when it's switched on until it's available. Meanwhile it copies the
  posts that it missed, and waits for any host that might hold newer ones.
- Each host keeps a **record** on its disk, which **lists** the hosts that were running alongside
  it, as far as it knows.
- A post is **acknowledged** once it's stored by every host that its own host's record lists. That's
  the promise to its author that it will be kept.
- A host is **retired** when it's gone for good, along with its disk. The others are the
  **remaining** hosts. An acknowledged post is **lost** if none of them holds it.

## Playing a script
A script names the hosts, and then says what happens to them. This is examples/evening.txt:

    # One evening on two hosts.
    hosts ann bo
    post ann Welcome

    # The hosts go down one by one.
    off ann
    post bo Just me
    off bo
    on ann
    on ann
    read ann
    on bo
    read ann

Build the program, and play it:

    stet build
    tmp/main run examples/evening.txt

It prints each action after a `>`, and then what came of it. ann comes back first, but has to wait,
since bo went down last and has a post that ann lacks.

    > post ann Welcome
      ann acknowledges "Welcome", stored at ann and bo.
    > off ann
      ann goes off.
      bo records who is running: bo.
    > post bo Just me
      bo acknowledges "Just me", stored at bo.
    > off bo
      bo goes off.
      No host is available, so the board is closed.
    > on ann
      ann is back with 1 post. Its record lists ann and bo.
      ann waits for bo (off), which might hold newer posts.
    > on ann
      ann is already on.
      ann waits for bo (off), which might hold newer posts.
    > read ann
      Refused: ann isn't available yet.
    > on bo
      bo is back with 2 posts. Its record lists bo.
      bo reopens the board with 2 posts.
        Only bo could have failed last.
        The records show that ann went down earlier.
      ann copies 1 missing post from bo.
      ann is available again, with 2 posts.
      ann and bo record who is running: ann and bo.
    > read ann
      1. [ann] Welcome
      2. [bo] Just me

There are more scripts in examples/. With no file, `run` reads the script from standard input. The
command exits with 2, and plays nothing, if an option or the script is wrong. The disks are
simulated, so nothing is kept from one run to the next.

### A script's lines
Each line is one of these, or a comment that begins with `#`. A host's name is one word, which
doesn't begin with `#` and has no control characters. A **link** is one direction between two hosts.

| Line | What it does |
|-|-|
| `hosts NAME...` | Comes first, and names the hosts. They all start out available. |
| `off HOST...` | Switches them off at the same moment. |
| `on HOST...` | Switches them back on. |
| `retire HOST...` | Retires them, and tells which acknowledged posts are lost. It's refused whole if no host would remain. |
| `post HOST TEXT` | Writes a post at that host. It's refused unless the host is available. |
| `read HOST` | Shows the board as that host has it. It's refused unless the host is available. |
| `hold FROM TO` | Holds the link, which delays all that FROM sends to TO, and any notice to TO that FROM has crashed or is retired. |
| `release FROM TO` | Lets those arrive. |
| `drop FROM TO` | Throws away the messages that FROM has on their way to TO. The link has to be held, and stays held. |
| `status` | Shows each host's state and record, and how many posts are lost. |

After each line, every message that isn't held arrives, in an order that `--seed` decides. A line
that changes nothing, such as `status`, `read` or one that's refused, doesn't change how the rest
plays. Either end of a link may be a retired host.

`drop` shows a host losing what was queued at its modem. It keeps the notices of crashes and
retirements, which come from the network. If both hosts stay on until the link is released, the
sender then reports afresh, so that nobody waits for ever.

To keep a post on its author's disk, hold every link from the author before posting, even those to
hosts that are off. Switch the author off, and only then drop those links. Don't release one before
it's dropped. The post then stays there until the author returns, whatever else happens.

## Random runs
The program can also make up its own outages, posts and delays.

    tmp/main random --steps 40 --seed 3      # takes 40 actions on four hosts
    tmp/main random eve finn gus             # uses your own hosts
    tmp/main random --retire 2               # also retires up to 2 hosts along the way

`--retire` has to be less than the number of hosts. A random run often cuts an action short, so that
the next one comes while messages are still on their way.

## What gets large
The program is meant for a handful of hosts, though it sets no limit.
- Memory grows steeply with the number of hosts that return at once. A random run of 120 hosts took
  about 4 GB.
- Memory also grows with the posts that they missed. On 20 hosts, 19 returning to 20,000 posts took
  0.7 GB.
- Posting on a held link slows with the square of the posts. 5,000 took 0.06 s, and 60,000 took 10
  s.

## How it works
A record has the posts, and the hosts that are known to be retired. For each host, it also has the
latest run in which that host joined and the latest that it was outlived in, where a run lasts from
switching on to going off. It lists those that joined and weren't outlived. Hosts send each other
their records, and combine them by taking the larger of each part.

Only an available host may record that it has outlived another. So after an outage, the listed hosts
are the ones that could have failed last. A returning host joins once it hears from an available
host, or finds that it and all the others that could have failed last are back. It becomes available
once every listed host has answered, by storing that it joined and sending it their posts.

A retired host can't answer. So a returning host whose record lists one that it knows is retired
asks every remaining host instead, and the board reopens with all that survives. NOTES.md has the
finer rules.

| Where | What's there |
|-|-|
| src/record.stet, src/host.stet | These have the rules that each host follows. |
| src/packet.stet, src/cluster.stet | These have the network, and its steps. |
| src/simulation.stet, src/narrator.stet | These play the actions, and put them into words. |
| src/cluster/theorems.stet | This states what follows from the claims on the cluster. |
| src/safety.stet, src/retirement.stet | These show why an available host has every acknowledged post that survives. |
| src/progress.stet, src/rest.stet | These show why waits end. |
| src/tests/ | These test the whole simulator, with a file for each subject. A module's own tests are beside it. |
| test/ | These scripts try the built program, mostly on long runs. |

## What's proved and what's only tested
`stet prove` checks the proofs. `stet test --scripts` runs the tests, on examples and random runs.

The proofs hold for any number of hosts, whichever went off or were retired, and whatever links were
held or dropped from. Those that aren't about the simulator's actions or announcements also allow
for a crash or a retirement between any two steps, and for messages that are late, out of order or
lost.

They take each write to a host's disk to be whole and permanent, as it is in the simulator. They
don't rule out a panic, or hosts that go on sending messages for ever. They don't cover reading the
script or printing, so the lines that tell of all this are only tested, apart from how a status
begins.

### The three promises of SPEC.md
1. **The board never reopens while an absent host might hold newer acknowledged posts.** It's proved
   that every available host holds every acknowledged post that isn't lost, word for word, so the
   board never reopens without one.
2. **Every wait names the hosts that could end it.** It's proved that a wait names at least one
   other host. A returning host names only hosts whose answer it still needs, and all of those that
   it doesn't know to be back. They're hosts that its record lists, or if that lists one that it
   knows is retired, any that it doesn't know to be retired. A host with posts waiting names just
   the listed hosts that aren't known to have the oldest. It's only tested that, with no link held,
   switching on the hosts that a wait names, and any that it goes on to name, ends it.
3. **A returning host copies every missing post before it's counted as available.** This is proved
   of the acknowledged posts that aren't lost. It's only tested that it also copies the
   unacknowledged posts that the remaining hosts it lists held when it came back.

### Restarts and waits
Two things are proved of how an action ends, if no link is held and the action wasn't cut short. If
the board is open, even at a single host, every host that's on is available, has the same posts as
the others, and has no post still waiting. If it's closed, every host that's on has a record that
lists a host that's off or retired, and its wait names only remaining hosts that are off. So with
every remaining host on, the board is open.

It's only tested that the board reopens as soon as the hosts that really went down last are back, or
if one of them is retired, as soon as every remaining host is. That's compared with a model that
knows who they were, in runs where no message is delayed. It's also only tested that while the board
is open, a returning host's wait mentions an available host.

### Posts
It's proved that a post is acknowledged only once it's stored by every host that its own host's
record lists. Only an available host shows its board, and that board has every acknowledged post
that isn't lost.

The rest is only tested. A post at an available host is taken. Every post is answered at once, by a
refusal, its acknowledgment or its host's wait, which counts the posts that are waiting. A post
stops waiting only when it's acknowledged, or when its host goes off. A host acknowledges its posts
in order, once each, and none from before it last went off. An acknowledgment names every available
host, and no retired one. All hosts end up showing the same order, in which a post follows all that
its host held.

### Retiring
It's proved that `retire` retires just the hosts that it names, unless none would be left, and then
it retires none. No other action retires a host, so a run without it loses no acknowledged post. A
retired host stays off, no message that it sent arrives, and no host takes another for retired
unless it is. An acknowledged post is lost just when the last host that holds it is retired, and
never comes back. The posts that are picked out to be reported as lost are just those.

It's only tested that each loss is reported once, in the order acknowledged, and counted in the
status.

### Holding and dropping
It's proved that nothing crosses a link from its `hold` until its `release`, and that holding one
loses nothing that's needed to end a wait. `drop` takes every message off its link if that's held,
and none if it isn't. It keeps the notices and all that's on other links, and changes no host. A
dropped message never arrives, but the posts in it still can. While its sender stays on, any news,
such as a post or another host going off, may make it send them again, and so may its return.

It's only tested that the drop itself makes its sender report afresh only if both hosts stay on
until the release. So is the way above to keep a post on its author's disk, with any other actions
between its steps and after them.

### Explanations
It's proved that announcements that the board has closed and that it has reopened take turns, and
that after each action the latest is true. A host is "available again" only while the board is
announced as open. A status's first line says that the board is open if a host is available, and
closed if none is.

It's only tested that there's never a needless pair of "closed" and "reopens". So are all the other
explanations, including the line that tells of a wait, and a restart's reasons. A reader in the
tests checks each line against the hosts, with links held and actions cut short, and has to end each
action knowing how things stand.

### Scripts and seeds
It's proved that a script's line that leaves every host, link and message as it was uses up none of
the seed's numbers.

It's only tested that the later lines then print just what they would without it, and that a seed
plays as it always has, in random runs and in scripts whose lines all change something. What happens
in 400 of the tests' own random runs is pinned, and so is all that twenty random runs and twenty
scripts print. Reading a script, the options, the actions that a random run makes up, and that `on`,
`off`, `post` and `read` act on the hosts that they name, are only tested too.
