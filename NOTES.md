# Notes

## Open questions about the spec
- **Where does a received bunch go?** To the back of the cart, and the next bunch moves up to the front. If it took the front bunch's place, the bunches behind could never be traded.
- **Does an order say how the bunches are arranged?** No. An order is a bouquet: the kinds and their numbers have to be exact, in any arrangement.
- **Which way does a hatch open?** Every way. It's one square of its cart, and two hatches touch when their squares share an edge, so carts in crossing lanes can trade too.
- **What if one stop makes several meetings?** The cart that moved swaps once with each of the others, lowest number first.
- **Can a search be interrupted?** No. Keys, even q and Ctrl-C, wait a second or two for it, or for a new jam. So an h that's typed during a search plays the hint before it's been seen. The alternative is to search in the background, and let a key cancel that.
- **Do capital letters count?** No, so the letter keys do nothing under Caps Lock. The alternative is to take either case.

## Rules that must always hold
1. Carts never overlap, and never pass through each other.
2. Flowers are never lost, and none appear from nowhere.
3. Each new meeting causes exactly one swap, and nothing else causes any.
4. A cart leaves only with its exact order.
5. A hint plans from the flowers and positions that I have now. If the search runs out, it says so, and doesn't call the jam hopeless.
6. Every new jam can be cleared, and its rating comes from its shortest solution.
7. Undo puts back exactly the carts and flowers that I had before the move.

## Other rules
- Choosing a cart stops one that's rolling, with any swaps that causes. Undo and a hint put it back instead.
- A hint's search gives up after 2,000,000 positions. If it has no move to offer, another h leaves its answer on the screen, and doesn't search again.
- Restarting or making a new jam can't be undone, and nothing is saved between runs.
- A new jam has 5, 6, 7 or 8 carts, by its rating, in at least two lengths from 2 to 4. No hatches touch at the start, most carts lack their order, and some cart has to make way for another.
- Jams are numbered from 0 to 4,294,967,295. A new one takes the next number, and 0 follows the last.
- Any key closes the rules, and does nothing else. Ctrl-C, Ctrl-L and Ctrl-Z still interrupt, redraw and suspend.
- In a window that's too small, the game says so and waits. It can still be quit.
