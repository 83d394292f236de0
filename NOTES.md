# Notes

## Rules that must always hold
1. Carts never overlap, and never pass through each other.
2. Flowers are never lost, and none appear from nowhere.
3. Each new meeting causes exactly one swap, and nothing else causes any.
4. A cart leaves only with its exact order.
5. Every new jam can be cleared, and its rating comes from its shortest solution.
6. A hint, "no way" or "ran out" on the screen is always the answer for the flowers and positions that I have now. A search that runs out says so, and doesn't call the jam hopeless.
7. A hint is never played before it has been shown.
8. Calling off a wait costs me no move, flower or undo.
9. Undo puts back exactly the carts, flowers and moves that I had before a move or a restart. A restart in one jam is never taken back in another.
10. A jam comes back exactly as I left it, with every undo. Even a killed game loses at most its last move, unless the screen says that saving is behind or isn't working.
11. A best score is a game that I really finished, and never gets worse.
12. "Alone" means that I was shown no help in that attempt. Help counts the same whichever window showed it, and only a restart washes it out.
13. Neither of two windows loses the other's entries or scores.
14. A book that's damaged, or holds play that the rules forbid, is never played from or overwritten. Damage costs me no jam or best score seen by a window that I keep using.
15. A slow disk never holds up a key for long, and quitting waits for my moves to be saved. The exception is a lock that another window keeps for over a second, which counts as a failed save even on quitting.

## Other rules

### Carts and jams
- An order's kinds and numbers have to be exact, in any arrangement.
- Two hatches touch when their squares share an edge, so carts in crossing lanes can trade. If one stop makes several meetings, the cart that moved swaps with the lowest number first.
- Choosing a cart stops one that's rolling, with any swaps that causes. Undo only puts it back. Asking for a hint puts it back too, even if the search is then called off.
- A new jam has 5, 6, 7 or 8 carts, by its rating, in at least two lengths from 2 to 4. No hatches touch at the start, most carts lack their order, and some cart has to make way for another. Its arrival can't be undone.
- Jams are numbered from 0 to 4,294,967,295. A new one takes the next number, and 0 follows the last. With no arguments, the game opens the one that n would give if the last jam was cleared, or a random gentle one if the book is empty.

### The screen
- Any key closes the rules, and does nothing else, apart from Ctrl-C, Ctrl-L and Ctrl-Z, which interrupt, redraw and suspend.
- A window that's too small says so. It can be quit, but takes no other key, even Esc.
- The open book lists the jams as they were when b was pressed, most recently played first. The choice stops at the ends, and Page Up, Page Down, Home and End move it too. Enter opens the chosen jam as the book has it then, even if it's the one being played. Closing the book leaves the game as it was, q and Ctrl-C quit, and no other command does anything.

### Hints and waits
- A search gives up after 2,000,000 positions. If it has no move to offer, another h leaves its answer on the screen, and doesn't search again.
- During either wait, a key acts within about a quarter of a second, and q and Ctrl-C quit as usual. Resizing, Ctrl-L, Ctrl-Z and keys with no command leave the work going. Esc calls it off and does nothing else, as the message says, though one in the last 50 ms comes too late. Work that's called off never shows its result and stops using the processor, and the next h searches afresh.
- During a search, h does nothing. Any other command calls it off, and then acts as usual.
- During the wait for a new jam, n, + and - skip on to a further one, and the other commands do nothing, then or later. Esc leaves the old jam with any rolling cart, but without its message or hint, and the next n, + or - counts from that jam.
- The first jam is made before the game takes over the terminal. So Ctrl-C ends that wait as it would any command, and other keys, even q, are typed ahead.

### Restarts, help and scores
- A restart that throws away a move says "Restarted. Press u to take that back.", and so does another before the next move, which leaves the first to be taken back. Taking it back says "Took back the restart.", with no cart chosen or rolling. A move makes it final, even if the move is undone.
- Any other restart at move 0 has a fresh jam's message, and leaves nothing to take back. A restart at move 0 changes something only if the attempt had help, in any window. Otherwise it makes no difference later.
- A search that ran out or was called off isn't help. Taking a restart back brings back the help that it washed out, and any that was shown since, even if r was pressed again in between.
- Two windows that pick up the same attempt share its help. A restart in one washes it out there, and the other plays on with it. Two that each began the jam afresh have separate attempts.
- A victory says "You did it alone." or "You had help.", and "A new best!" if it sets or lowers the score of that kind. Undoing it continues the attempt, and keeps the score. Taking back its restart shows it again, with any help since, but is no new best and changes no score.

### The book
- A jam enters the book when it's first played, and stays. Playing is a move, an undo or restart that changes something, taking a restart back, or being shown help.
- An unfinished attempt comes back, even at move 0, with no cart chosen or hint showing. The screen says "Picked up where you left off.", and doesn't mention a restart that can be taken back. A cleared jam gives a fresh attempt, which replaces the old one only once it's played. A jam in the book opens within about a second.
- If two windows play one jam, the book keeps the best scores of both. A window sees what the other has saved at its next key, but the game on its screen doesn't change, and nor does a restart that it can take back.
- Only the window that sets a damaged book aside warns of it. The warning stays until the game is quit, and is then printed. A book that can't be read at all, or can't be renamed, is left alone, and counts as a failed save.
- A window also puts back a later attempt or help that the book has lost. The later attempt and the better scores win. A key that quits puts nothing back, unless moves are still to be saved. Nor does Ctrl-Q, though it doesn't quit.

### Slow or failed saving
- Once the game is on the screen, a key acts within about a quarter of a second, whatever the disk is slow at. It waits to read the book, and a move waits if the one before it isn't saved yet. Those waits share 200 ms, even over keys that come close together, though each move may always have 25 ms. After that the key acts on the last reading, and the screen says that saving is behind until every move is saved. While the book is that slow to read, it's read between keys too, which mends nothing.
- A failed save is tried again at each play, every second and on quitting, and meanwhile the window remembers what was played.
- If quitting takes over a second, the screen says "Saving the book. Press Ctrl-C to give up.", and takes no other command. Giving up, the minute's end or a failed save prints that the book wasn't saved, with the reason, and the exit status is the usual one for the key that quit. A signal, or closing the terminal, leaves saving five seconds, even during that wait.
