# Flower Carts at the Crossing

A sliding block puzzle for the terminal. Carts trade flowers whenever they stop hatch to hatch, and each has to leave by its gate with exactly its order.

    stet build
    tmp/main                # a gentle jam
    tmp/main gridlock 9     # a rating and a number always give the same jam

It needs a UTF-8 terminal of at least 80 columns and 23 rows, and can be played without color.

## How to play

    ╭────────╔═══════╗────────╮
    ◀✿ ROSE  ║░░ 8 ░░║ ❋ iris │
    ╰────────╚═══════╝────────╯

This is cart 8. It points at its gate, and the striped square is its hatch. When it stops with that square next to another cart's hatch, each gives the other its front bunch, which is in capitals, and puts the new one at the back. Rolling past doesn't count. A cart that's ready to leave may have to stay, to carry flowers between two that can never meet.

| Key | What it does |
|-|-|
| 1 to 8, Tab | Choose a cart |
| Arrows | Roll it along its lane, or out through its gate |
| Space, Enter | Stop it there. That's one move, and so is leaving |
| Esc | Put it back without stopping |
| u, Backspace | Undo |
| h | Show a hint. Press it again to play that move |
| r | Restart this jam |
| n, +, - | Make a new jam: of the same rating, harder or easier |
| ? | Show the rules |
| q | Quit |

A jam is rated by its shortest solution: *gentle* up to 9 moves, *busy* up to 13, *tangled* up to 17, and *gridlock* beyond that.

## What's proved

For every jam and every move (src/jam.stet, src/trading.stet and src/game.stet):
- Carts never overlap. A cart can slide to another place in its lane exactly when no cart is in the way.
- No move changes the number of any flower, counting those that have been driven away.
- A cart that stops swaps exactly once with each cart that it newly meets, and no other bunch moves.
- A cart can leave exactly when its way is clear and it has its exact order.
- A refused move changes nothing, and undo restores the carts and flowers from before the last move.

## What's checked at run time

Every plan that the search finds, for a hint or a new jam, is played to its end by those rules before it's used.

## What's only tested

- Which squares a cart covers and which hatches touch, which the proofs take as given.
- That a plan is the shortest, that "no way from here" is true, and that a search that runs out says so. The fast search is compared with a plain one on small jams.
- That making a jam finishes. It tries random jams until one fits, which for a gridlock can take a few seconds.
- The keys, the screen, and that the hint on it is for the current flowers and positions.
