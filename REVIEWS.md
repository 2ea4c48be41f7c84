# Reviews

## 2027-01-09, at 9854633
One small bug, in `drop`. I found no acknowledged post lost without notice, no unsafe restart, no
endless wait and no panic. In the scripts below, `;` stands for a new line.

### What I tried
- The 16 given cases, and 3,000 random runs with 0 to 3 retirements.
- 100,000 made-up scripts of 2 to 5 hosts, with holds, drops and retirements. After each action, a
  checker outside the program read every host and the status. It checked the posts and their order,
  the losses, who is said to have failed last, the waits, and that the board ends open.
- Odd input: CR LF, a byte order mark, tabs, emoji, control codes, bad UTF-8, the same post twice,
  hosts named like commands, extreme options, a linked file, the program's own output, a full disk.
- Size: 200,000 posts on 5 hosts (0.7 s), a 20 MB post (0.3 s), and 5,000 restarts behind a held
  link (1.4 s).

### Bug: README's way to keep a post on its author's disk can fail, without warning

    hosts ann bo cy
    hold ann bo
    hold ann cy
    post ann Secret
    drop ann bo
    drop ann cy
    off cy
    off ann
    release ann bo
    release ann cy
    read bo

- **Right answer:** `There are no posts.` README.md says "To keep a post on its author's disk, hold
  and drop each link that carries it, and switch the author off before releasing them", and the
  script does just that. A post that turns up on another disk is also what the ticket complains of.
- **The program prints** `1. [ann] Secret`, on each of seeds 1 to 50. Nothing tells the user that
  the post is on its way again.
- A second post at ann, between the drop and `off ann`, lets the first through too. The answer is
  right without `off cy`, or with both `off` lines before the drops.
- NOTES.md's last rule allows this, so it and README.md disagree.

### For the owner to decide
These look deliberate, but could mislead or hurt a user.
1. **A dropped post still arrives if both hosts stay on.** `hosts ann bo; hold ann bo; post ann Hi;
   drop ann bo; release ann bo` acknowledges "Hi", just as it would without the drop. No line says
   that it was sent again. This is NOTES.md's open question.
2. **A post that was never acknowledged reads like any other.** In `hosts ann bo; hold ann bo; post
   ann Hi; off ann; drop ann bo; release ann bo; post bo Later; read bo; on ann; read bo`, "Later"
   is post 1 at first. Then "Hi" appears ahead of it, unmarked. Retiring ann in place of `on ann`
   would lose "Hi" with no `Lost:` line.
3. **An acknowledgment can count a disk that's gone.** `hosts ann bo cy; hold bo ann; post ann Hi;
   hold cy ann; hold cy bo; retire cy; release bo ann` prints `stored at ann, bo and cy` after
   `cy is retired.` ann hasn't had the notice, and only two copies exist.
4. **A wait can name a host that needn't return.** In examples/latecomer.txt, ann waits for bo and
   cy, and cy alone ends the wait. With a held notice, as in `hosts ann bo; hold bo ann; off bo; off
   ann; on ann`, ann waits for bo although ann went down last.
5. **Posting across a held link slows with the square of the posts.** 20,000 take 1.6 s, and 60,000
   take 13 s.

## 2027-01-09, a second look, at f73b0f6
One more small bug. I found no unsafe restart, and no acknowledged post lost without notice. The bug
above is still there.

### What I tried
- The build from before `drop` (f472b99) against today's, on 5,000 scripts without `drop` and 5,000
  random runs, with up to 8 hosts, retirements, and large and negative seeds. All print the same.
- 8,000 scripts with no held link, on 5 seeds each. The last status never depends on the seed.
- About 290,000 short scripts with holds, played with and without a refused `drop`. That found the
  bug.
- 10,000 scripts of 6 to 10 hosts, with holds, drops and retirements, checked from outside after
  each action: the posts and their order, the losses, who is said to have failed last, that each
  returning host tells of a wait, and that the board ends open. I found nothing wrong.
- Odd input: no-break and zero-width spaces, joined emoji, Persian, a lone CR, one host, an empty
  script, two scripts joined, a folder, a named pipe, and more retirements than steps.
- Size: 40 hosts with every link held (0.3 s), a million random steps (1.2 s), and 10,000 posts and
  then 2,000 restarts behind a held link (0.5 s).

### Bug: a line that "changes nothing" can change how the rest of a script ends

    hosts ann bo cy
    hold cy bo
    off ann cy bo
    drop ann bo
    on cy bo ann
    off ann
    off bo
    off cy
    release cy bo
    on cy
    post cy Hi
    retire cy

- **Right answer:** the `drop` is refused, and the rest plays as it does without that line, on the
  same seed. There cy waits for ann and bo, the post is refused, and nothing is lost. The ticket
  says "If the link isn't held, it changes nothing".
- **The program prints** the refusal, but later cy reopens the board alone and acknowledges "Hi",
  and the run ends with `Lost: [cy] Hi`. That's on the default seed. The line changes whether the
  post is lost on 15 of seeds 1 to 100.
- In the drop's place, `hold cy bo`, `release bo ann` and `off ann` each do the same, and NOTES.md
  says that those change nothing too. So do a refused `retire`, `read bo` and `status`. So someone
  who adds a `status` to study a run may get a different run.
- It's small, as both endings are safe and are told truly. I never saw it without a held link.
- For the lines other than `drop`, the ticket's rule 3 pins what's printed today. So the owner has
  to choose between that rule and NOTES.md's words.

### For the owner to decide
1. **With a link held, a wait can name only a host that can't end it.** In `hosts ann bo cy; off cy;
   off ann; on cy; off bo; hold cy ann; on ann`, the board is open at cy, and ann "waits for bo
   (off)". `on bo` only moves the wait to cy, while `release cy ann` alone ends it. NOTES.md allows
   this, but SPEC.md says "Every wait names the hosts that could end it".
2. **A post can get no answer at all.** In `hosts ann bo; hold ann bo; post ann One; post ann Two`,
   nothing is printed under the second post, as the wait hasn't changed. A `status` then still says
   that ann waits for bo to store "a post", though two are waiting.
3. **Memory grows with the missed posts as well as with the hosts.** When all return at once to a
   survivor with 20,000 short posts, 5 hosts need 40 MB, 10 need 260 MB, and 20 need 1.8 GB.
   README.md warns only of the number of hosts.
