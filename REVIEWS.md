# Reviews

## 2027-01-08, at 2c3ed57
Two bugs, both about who has had help when two windows share an attempt. I found none with one window.

All of this was on the built program, in a terminal:
- 36 random games of 220 keys, with hints, restarts, kills and the book. Each board, each score and the smaller searches were compared with a model written for the review.
- Restarting twice, and taking a restart back after leaving the jam, quitting, a signal or closing the terminal.
- Two windows on one jam, and four saving at once.
- A book that's cut short, empty, a folder, a link, locked, or damaged during play, and odd values of CARTS_HOME.
- Bursts of keys, a paste, a small window, Ctrl-Z during a wait, the book's keys, the last jam number and bad arguments. The slowest of 120 gridlocks took 1.7 s to make.

### Bugs
Each starts in gentle 1, with CARTS_HOME naming an empty folder that windows A and B share. "The opening" is 1 Down Space; 3 Up Space; Up. "The rest" is 4 Up Space; 5 Right Right Right; 1 Down Down; 2 Left Left Left; 4 Up Up Up.

**1. After an r that should change nothing, a hint in the other window doesn't count, and the game is scored as alone.**
- Input: In A, play the opening and press r. Open B, which says "Picked up where you left off." In A, press r again. In B, press h, which shows a hint. In A, press u, and play the rest.
- Right answer: "You had help.", with `alone -` and `with help 8` in the book, which is what happens without the second r. NOTES.md says that help in one of two windows on the same attempt counts in both, that a restart at move 0 changes nothing unless the attempt had help, and that help after a restart counts "even if r was pressed again in between".
- What it did: "You did it alone. A new best!", with `alone 8` and `with help -`, and "1 cleared alone in its shortest". A best score never gets worse, so that stays.
- The same happens if it's B that presses the second r. It also happens with no restart to take back: in A, play 1 Down Space, u and q, open both windows, press r in A and h in B, and clear the jam in A.

**2. A restart at move 0 doesn't wash out help that the other window showed.**
- Input: In A, play 1 Down Space and u. Open B, press h, see the hint, and quit B. In A, press r and q. Open A again, and play the opening and the rest.
- Right answer: "You did it alone.", which is what happens if the hint was shown in A. By NOTES.md, B's help counts in both windows, and a restart washes it out, even at move 0.
- What it did: "You had help. A new best!"

### For the owner to decide
These follow from the rules as they're written, or from gaps that they name. I saw each one.
1. **A window of the previous version empties the book.** With one from 9c40726 open, play in this version, and then press a key in the old one. It calls the book damaged and renames it to book.damaged-1. The new window's book is then empty, and that window gives no warning. Should a book say which version wrote it?
2. **A forgotten window can replace a longer game for good.** Leave A at move 1, play on to move 4 in B, and quit B. Press r in A, and then u. That gives move 1, and B's moves are gone from the book without a word.
3. **So can play while the book can't be read.** A jam that was saved at move 4 opens fresh, and the screen says only that the book isn't being saved. Make one move. Once the book can be read again, that move replaces the four.
4. **Damage during play drops every jam and score from the new book,** though the window held a good copy a moment earlier. Should it save that copy?
5. **Two slips lose a game.** After r, a stray move makes the restart final, even if it's undone. That includes rolling a cart one square and then choosing another, or pressing h twice.
6. **A kill just as a hint appears forgets the hint.** In 5 of 10 tries, the jam could then be cleared "alone". It takes a script to be that quick.

## 2027-01-08, at 2bc185e
One new bug, which needs a slow disk and loses no play. The code hasn't changed since the review above, so its two bugs are still open.

I looked where that review didn't, all on the built program, in a terminal:
- A slow disk, imitated by delaying syncs, renames or opens with strace, and quitting or hanging up during a slow save. A limit on file size.
- The book under HOME, with that missing, unset, oddly named or reached through a link. Removing or replacing the book's folder during play.
- Ctrl-Z just after a move, and killing a suspended game.
- A game of 3,000 moves, with a restart taken back. Two windows on a book of 2,000 jams of 100 moves each, where a key took under 40 ms.
- A book with times a century ahead. One that was made with other carts and a false shortest is played as it stands, as README.md says, but no player would have one.
- 2,700 new jams over the four ratings. Each had its rating and fitted the screen, and the slowest took 2.2 s.
- 100 searches called off, and n held for 200 jams, after which no memory or processor time was still in use. 6,000 h's in a burst played no hint unseen.
- Keys typed ahead of the first jam, function and keypad keys, a terminal's replies, six terminal settings, and windows from 1 by 1 to 1,000 by 300.

### Bug
**1. On a disk that's slow to open or rename files, the whole game freezes after each move, with no warning.** A home folder on a network can be like that, though I only imitated one.
- Input: Play a move in gentle 1, undo it and quit, so that there's a book. Start it as below, which makes each rename take a second. Press 1 Down Space, and a tenth of a second later press 3.

      strace -f -qq -o /dev/null -e trace=renameat -e inject=renameat:delay_enter=1000ms tmp/main gentle 1

- Right answer: Cart 3 is chosen at once, as it is when `fsync` is delayed in place of `renameat` (3 ms). NOTES.md says "On a slow disk, a move waits only if the one before it isn't saved yet, and for at most 200 ms. After that play goes on, and the screen says that saving is behind". Choosing a cart isn't even a move.
- What it did: The key took 0.9 s, in 3 of 3 tries. In a longer game, moves, r and u stalled as long, and so did ?. The screen never said that saving was behind.
- With `openat,openat2` delayed by 50 ms in place of that, the key took 0.45 s. At 100 ms, every key took at least that long, and in steady play some took 2 s.

### For the owner to decide
The rules allow these, and I saw each one.
1. **Quitting on a very slow disk gives up on a save that was working.** With an empty folder and syncs of 2 s, press 1 Down Space and q. It waits over 7 s, and prints "cleanup failed: the cleanup of a call to as_cleanup may not have finished…" and that the book wasn't saved. The move is gone. With syncs of 3 s, a whole game of four moves went, though the screen had said that saving was behind. With syncs of 1 s, nothing was lost. Should quitting wait for as long as the save takes?
2. **A window that's suspended during a save stops every other window from saving.** Ctrl-Z 2 ms after a move did that in 1 of 5 tries, and a slower disk would widen the gap. A second window then said that the book wasn't being saved, and on quitting printed "it's busy" and dropped its move. Neither message points to the suspended game. Should Ctrl-Z wait for the save?
