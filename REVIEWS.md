# Reviews

## 2027-01-09, at 9854633
One small bug, in `drop`. I found no acknowledged post lost without notice, no unsafe restart, no
endless wait and no panic. In the scripts below, `;` stands for a new line.

### What I tried
- The 16 given cases, and 3,000 random runs with 0 to 3 retirements.
- 100,000 made-up scripts of 2 to 5 hosts, with holds, drops and retirements. After each action, a
  checker outside the program read every host and the status. It checked the posts and their order,
  the losses, who is said to have failed last, the waits, and that the board ends open.
- Odd input: CR LF, a byte order mark, tabs, emoji, control codes, bad UTF-8, the same post twice,
  hosts named like commands, extreme options, a linked file, the program's own output, a full disk.
- Size: 200,000 posts on 5 hosts (0.7 s), a 20 MB post (0.3 s), and 5,000 restarts behind a held
  link (1.4 s).

### Bug: README's way to keep a post on its author's disk can fail, without warning

    hosts ann bo cy
    hold ann bo
    hold ann cy
    post ann Secret
    drop ann bo
    drop ann cy
    off cy
    off ann
    release ann bo
    release ann cy
    read bo

- **Right answer:** `There are no posts.` README.md says "To keep a post on its author's disk, hold
  and drop each link that carries it, and switch the author off before releasing them", and the
  script does just that. A post that turns up on another disk is also what the ticket complains of.
- **The program prints** `1. [ann] Secret`, on each of seeds 1 to 50. Nothing tells the user that
  the post is on its way again.
- A second post at ann, between the drop and `off ann`, lets the first through too. The answer is
  right without `off cy`, or with both `off` lines before the drops.
- NOTES.md's last rule allows this, so it and README.md disagree.

### For the owner to decide
These look deliberate, but could mislead or hurt a user.
1. **A dropped post still arrives if both hosts stay on.** `hosts ann bo; hold ann bo; post ann Hi;
   drop ann bo; release ann bo` acknowledges "Hi", just as it would without the drop. No line says
   that it was sent again. This is NOTES.md's open question.
2. **A post that was never acknowledged reads like any other.** In `hosts ann bo; hold ann bo; post
   ann Hi; off ann; drop ann bo; release ann bo; post bo Later; read bo; on ann; read bo`, "Later"
   is post 1 at first. Then "Hi" appears ahead of it, unmarked. Retiring ann in place of `on ann`
   would lose "Hi" with no `Lost:` line.
3. **An acknowledgment can count a disk that's gone.** `hosts ann bo cy; hold bo ann; post ann Hi;
   hold cy ann; hold cy bo; retire cy; release bo ann` prints `stored at ann, bo and cy` after
   `cy is retired.` ann hasn't had the notice, and only two copies exist.
4. **A wait can name a host that needn't return.** In examples/latecomer.txt, ann waits for bo and
   cy, and cy alone ends the wait. With a held notice, as in `hosts ann bo; hold bo ann; off bo; off
   ann; on ann`, ann waits for bo although ann went down last.
5. **Posting across a held link slows with the square of the posts.** 20,000 take 1.6 s, and 60,000
   take 13 s.
