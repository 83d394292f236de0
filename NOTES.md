# Notes

## Open questions about the spec
- **Is the first jam's wait one that keys can interrupt?** No. It's made before the game takes over the terminal, so Ctrl-C ends it as it would any command, and other keys, even q, are typed ahead for that jam.

## Rules that must always hold
1. Carts never overlap, and never pass through each other.
2. Flowers are never lost, and none appear from nowhere.
3. Each new meeting causes exactly one swap, and nothing else causes any.
4. A cart leaves only with its exact order.
5. A hint plans from the flowers and positions that I have now. If the search runs out, it says so, and doesn't call the jam hopeless.
6. Every new jam can be cleared, and its rating comes from its shortest solution.
7. Undo puts back exactly the carts and flowers that I had before the move.
8. A hint, "no way" or "ran out" on the screen is always the answer for the flowers and positions that I have now.
9. A hint is never played before it has been shown.
10. Calling off a wait costs me no move, flower or undo.

## Other rules
- A received bunch goes to the back of the cart, and the next bunch moves up to the front.
- An order is a bouquet: the kinds and their numbers have to be exact, in any arrangement.
- A hatch opens every way. Two touch when their squares share an edge, so carts in crossing lanes can trade too.
- If one stop makes several meetings, the cart that moved swaps once with each of the others, lowest number first.
- U, H, R, N and Q do just what the small letters do.
- Choosing a cart stops one that's rolling, with any swaps that causes. Undo and asking for a hint put it back instead, even if the search is then called off.
- A hint's search gives up after 2,000,000 positions. If it has no move to offer, another h leaves its answer on the screen, and doesn't search again.
- During a search, or the wait for a new jam, q and Ctrl-C end the game with their usual statuses. Esc calls the work off and does nothing else, and the waiting message says so. Resizing, Ctrl-L and Ctrl-Z leave the work going. A key acts within about a quarter of a second. Esc takes 50 ms to be told from an arrow key, so one in the last 50 ms of a wait comes too late.
- During a search, h does nothing, and a key with no command leaves the search going. Any other command calls it off, and then does what it usually does.
- During the wait for a new jam, n, + and - skip on to a further one. Esc leaves the old jam as it was, with any rolling cart, and the next n, + or - counts from that jam. The message that was there before, even a hint, doesn't come back. Every other command does nothing, then or later.
- Work that was called off never shows its result, and stops using the processor. The next h searches afresh.
- Restarting can't be undone, nor can a new jam once it has appeared, and nothing is saved between runs.
- A new jam has 5, 6, 7 or 8 carts, by its rating, in at least two lengths from 2 to 4. No hatches touch at the start, most carts lack their order, and some cart has to make way for another.
- Jams are numbered from 0 to 4,294,967,295. A new one takes the next number, and 0 follows the last.
- Any key closes the rules, and does nothing else. Ctrl-C, Ctrl-L and Ctrl-Z still interrupt, redraw and suspend.
- In a window that's too small, the game says so and waits. It can still be quit, but takes no other key, even Esc.
