# Who Went Down Last

A simulator of a bulletin board that's hosted on home machines. The hosts keep taking posts down to
a single survivor, and after a total outage they work out whose copy is safe to restart from. It
explains each restart, and each wait.

## Running it

    stet build                               # writes tmp/main
    tmp/main run examples/survivor.txt       # plays a script, from a file or standard input
    tmp/main random --steps 40 --seed 3      # makes up outages, posts and delays
    tmp/main random eve finn gus             # the same, with your own hosts

This is part of what the first prints:

    > on bo
      bo is back with 2 posts. Its record lists bo and cy.
      ann copies 1 missing post from bo.
      ann and bo wait for cy (off), which might hold newer posts.
    > post ann Hello?
      Refused: ann isn't available yet.
    > on cy
      cy is back with 3 posts. Its record lists cy.
      cy reopens the board with 3 posts.
        Only cy could have failed last.
        The records show that ann and bo went down earlier.

A script has one of these on each line, and a line that begins with `#` is a comment. After each,
every message that isn't held arrives, in an order that `--seed` decides.

| Line | What it does |
|-|-|
| `hosts NAME...` | Comes first, and names the hosts. They all start out available. |
| `off HOST...` | Switches them off at the same moment. |
| `on HOST...` | Switches them back on. |
| `post HOST TEXT` | Writes a post at that host. |
| `read HOST` | Shows the board as that host has it. |
| `hold FROM TO` | Delays all that FROM sends to TO, and any notice to TO that FROM has crashed. |
| `release FROM TO` | Lets those arrive. |
| `status` | Shows each host's state and record. |

It exits with 2, and plays nothing, if an option or the script is wrong.

## How it works
Each host's disk has a *record*: the posts, and for each host the latest run in which it joined and
the latest that it was outlived in. The record *lists* those that joined and weren't outlived. Hosts
send each other their records, and combine them by taking the larger of each part.

- A post is acknowledged once every listed host has stored it.
- Only an available host may record that it has outlived another.
- A returning host joins once it hears from an available host, or finds that it and all the others
  that could have failed last are back. It becomes available once every listed host has stored that
  it joined, and has sent it their posts.

src/host.stet has those rules, src/cluster.stet the network, and src/safety.stet the reason that
they're enough.

## What's proved and what's tested
**Proved,** for any number of hosts, with crashes between any two steps, and with messages that are
late, out of order or lost:
- Every available host holds every post that was ever acknowledged, word for word. So the board
  never reopens without a post that only an absent host has, and a returning host isn't available
  until it has copied them all.
- A waiting host always names at least one other host, and only ones that its record lists. A
  returning host names every host whose answer it still needs and that it doesn't know to be back.

The proofs take each write to a host's disk to be whole and permanent, as it is in the simulator.
They don't rule out a panic.

**Only tested,** on random runs and against a model that knows who really went down last:
- The board takes posts down to one survivor, and reopens as soon as the last group is back.
- Switching on the hosts that a wait names, and any that it goes on to name, ends it.
- All hosts end up showing the same posts in the same order.
- Reading a script, showing the board, and the wording of the explanations.
