# Notes

## Rules that must always hold
1. Carts never overlap, and never pass through each other.
2. Flowers are never lost, and none appear from nowhere.
3. Each new meeting causes exactly one swap, and nothing else causes any.
4. A cart leaves only with its exact order.
5. A hint plans from the flowers and positions that I have now. If the search runs out, it says so, and doesn't call the jam hopeless.
6. Every new jam can be cleared, and its rating comes from its shortest solution.
7. Undo puts back exactly the carts and flowers that I had before the move.
8. A hint, "no way" or "ran out" on the screen is always the answer for the flowers and positions that I have now.
9. A hint is never played before it has been shown.
10. Calling off a wait costs me no move, flower or undo.
11. A jam comes back exactly as I left it, with every undo. Even a killed game loses at most its last move, unless the screen says that saving is behind or isn't working.
12. A best score is a game that I really finished, and never gets worse.
13. "Alone" means that I was shown no help in that attempt. Help counts the same whichever window showed it, and only a restart washes it out.
14. Neither of two windows loses the other's entries or scores.
15. A book that's damaged, or holds play that the rules forbid, is never played from or overwritten.
16. Taking back a restart gives exactly the carts, flowers and moves that I had before it.
17. A restart in one jam is never taken back in another.
18. Damage costs me no jam or best score seen by a window that I keep using.
19. A slow disk never holds up a key for long, and quitting waits for my moves to be saved. The exception is a lock that another window keeps for over a second, which counts as a failed save even on quitting.

## Other rules
- A received bunch goes to the back of the cart, and the next bunch moves up to the front.
- An order is a bouquet: the kinds and their numbers have to be exact, in any arrangement.
- A hatch opens every way. Two touch when their squares share an edge, so carts in crossing lanes can trade too.
- If one stop makes several meetings, the cart that moved swaps once with each of the others, lowest number first.
- B, U, H, R, N and Q do just what the small letters do.
- Choosing a cart stops one that's rolling, with any swaps that causes. Undo and asking for a hint put it back instead, even if the search is then called off.
- A hint's search gives up after 2,000,000 positions. If it has no move to offer, another h leaves its answer on the screen, and doesn't search again.
- During a search, or the wait for a new jam, q and Ctrl-C end the game with their usual statuses. Esc calls the work off and does nothing else, and the waiting message says so. Resizing, Ctrl-L and Ctrl-Z leave the work going. A key acts within about a quarter of a second. Esc takes 50 ms to be told from an arrow key, so one in the last 50 ms of a wait comes too late.
- During a search, h does nothing, and a key with no command leaves the search going. Any other command calls it off, and then does what it usually does.
- During the wait for a new jam, n, + and - skip on to a further one. Esc leaves the old jam as it was, with any rolling cart, and the next n, + or - counts from that jam. The message that was there before, even a hint, doesn't come back. Every other command does nothing, then or later.
- Work that was called off never shows its result, and stops using the processor. The next h searches afresh.
- A restart that throws away a move says "Restarted. Press u to take that back." Until the next move in that jam, undo takes it back, with no cart chosen or rolling, and says "Took back the restart." If a cart is rolling, undo only puts that back. A move makes the restart final, even if it's undone.
- Another restart before that move leaves the first to be taken back, and says so again. Any other restart at move 0 leaves nothing to take back, and has a fresh jam's message.
- A restart can still be taken back after leaving the jam, or quitting. The screen then says "Picked up where you left off.", and doesn't mention it.
- Help that's shown after a restart counts once that's taken back, even if r was pressed again in between. If the jam had been cleared, its victory then says "You had help."
- Taking back the restart of a cleared jam shows its victory, which is no new best and changes no score.
- A new jam can't be undone once it has appeared, but the old one is in the book if it was played.
- The first jam is made before the game takes over the terminal, so Ctrl-C ends that wait as it would any command, and other keys, even q, are typed ahead for that jam.
- A new jam has 5, 6, 7 or 8 carts, by its rating, in at least two lengths from 2 to 4. No hatches touch at the start, most carts lack their order, and some cart has to make way for another.
- Jams are numbered from 0 to 4,294,967,295. A new one takes the next number, and 0 follows the last.
- Any key closes the rules, and does nothing else. Ctrl-C, Ctrl-L and Ctrl-Z still interrupt, redraw and suspend.
- In a window that's too small, the game says so and waits. It can still be quit, but takes no other key, even Esc.
- A jam enters the book when it's first played, and stays. Playing is a move, an undo or restart that changes something, taking a restart back, or being shown help. Rolling a cart or putting it back isn't. A restart at move 0 changes something only if the attempt had help, in any window. One that changes nothing makes no difference later, whichever window it's pressed in.
- Help is a hint or "no way" that has been shown. A search that ran out or was called off isn't help. Taking a restart back brings back the help that it washed out.
- If two windows pick up the same attempt, help that's shown in one counts in both. A restart in one washes it out there, and the other plays on with it. Two windows that each began the jam afresh have separate attempts.
- A victory says "You did it alone." or "You had help.", and "A new best!" if it sets or lowers the score of that kind. A tie isn't a new best. Undoing a victory continues the attempt, and keeps the score.
- However a jam is reached, its latest attempt comes back if that's unfinished, even at move 0, with "Picked up where you left off." and no cart chosen or hint showing. A cleared one gives a fresh attempt, which replaces it only once it's played. A jam in the book isn't made again, so it opens within about a second.
- With no arguments, the game opens the jam that was played last, or the one that n would give if that was cleared. With an empty book, or a rating alone, the number is random.
- The open book lists the jams as they were when b was pressed, most recently played first. Up and Down stop at the ends, and Page Up, Page Down, Home and End move the choice too. Enter opens the chosen jam as the book has it then, even if it's the one being played. Esc or b leaves the game as it was, q and Ctrl-C quit, and no other command does anything, even Space.
- If two windows play one jam, the attempt that was played last is kept, with the best scores of both. A window sees what the other has saved at its next key, but the game on its screen doesn't change, and nor does a restart that it can take back.
- A damaged book is renamed to book.damaged-1, or the next number that's free, and the screen says so until the game is quit, when that's printed too. A book that can't be read at all, or can't be renamed, is left alone, and counts as saving having failed.
- A window that finds the book damaged, missing, or lacking a jam, a score, a later attempt or help that it has seen there, puts those back at its next key, other than one that quits. The later attempt and the better scores win. Only the window that sets a damaged book aside gives a warning. Moves that are still to be saved on quitting bring the rest back with them.
- Once the game is on the screen, a key acts within about a quarter of a second, whatever the disk is slow at. It waits to read the book, and a move waits if the one before it isn't saved yet. Those waits share 200 ms, even over keys that come close together, though each move may always have 25 ms. After that play goes on, and the screen says that saving is behind until every move is saved.
- If reading the book takes longer than a key may wait, the key acts on the last reading. While that's so, the window reads the book between keys too, which mends nothing.
- Quitting by q or Ctrl-C waits up to a minute for saving. After a second the screen says "Saving the book. Press Ctrl-C to give up.", and takes no other command. Giving up, or the minute's end, prints that the book wasn't saved, and the exit status is the usual one for the key that quit. A signal, or closing the terminal, leaves saving five seconds, even during that wait.
- If saving fails, the screen says so, and it's tried again at each play, every second and on quitting. Meanwhile the window remembers what was played. That try waits up to a second if another window keeps the book locked. If it fails, the reason is printed, and the exit status is the usual one.
