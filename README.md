# Flower Carts at the Crossing

This is a sliding block puzzle for one player in a terminal. Flower carts are wedged in a small crossing, and you have to get each one out through its gate with exactly the bouquet that was ordered. Carts trade flowers whenever they stop hatch to hatch, so you plan their meetings as well as their way out. The game makes new jams, gives hints, and keeps your games and best scores in a book.

It needs a UTF-8 terminal of at least 80 columns and 23 rows, and can be played without color.

## A first jam

Build the game, and start gentle jam number 1:

    stet build
    tmp/main gentle 1

Press these keys. Each line is one move, and a digit chooses a cart.

    1 Down Space
    3 Up Space
    Up
    4 Up Space
    5 Right Right Right
    1 Down Down
    2 Left Left Left
    4 Up Up Up

If that was your first try at this jam, the screen now says:

    Every order delivered in 8 moves! There's no shorter way.
    You did it alone. A new best! Press n for another jam, or + for a harder one.

A rating and a number always give the same jam. A rating alone, as in `tmp/main busy`, gives a random one, and `tmp/main` by itself goes on from the jam that you played last. A jam is rated by its shortest solution: *gentle* takes up to 9 moves, *busy* up to 13, *tangled* up to 17, and *gridlock* more than that.

## How to play

    ╭────────╔═══════╗────────╮
    ◀✿ ROSE  ║░░ 8 ░░║ ❋ iris │
    ╰────────╚═══════╝────────╯

This is cart 8. It points at its gate, and the striped square is its hatch. When it stops with that square next to another cart's hatch, each gives the other its front bunch, which is in capitals, and puts the new one at the back. Rolling past doesn't count. A cart that's ready to leave may have to stay, to carry flowers between two that can never meet.

| Key | What it does |
|-|-|
| 1 to 8, Tab | Choose a cart |
| Arrows | Roll it along its lane, or out through its gate |
| Space, Enter | Stop it there. That's one move, and so is leaving |
| Esc | Put it back without stopping, or call off a wait |
| u, Backspace | Undo a move, or a restart |
| h | Show a hint. Once it's shown, press h again to play that move |
| r | Restart this jam |
| n, +, - | Make a new jam: of the same rating, harder or easier |
| b | Open the book of jams. Up and Down choose, Enter opens a jam, and Esc or b closes the book |
| ? | Show the rules |
| q | Quit |

Capital letters work too. You can take a restart back until your next move in that jam, even if you leave the jam or quit in between. A hint or a new jam can take a few seconds, and meanwhile you can still quit with q or Ctrl-C.

## The book

Every jam that you play goes in the book, with your latest attempt and two best scores: the fewest moves alone, and the fewest with help. An attempt has had help once it has been shown a hint, or told that there's no way to finish, and only a restart washes that out. However you come back to an unfinished jam, it's as you left it, with every undo.

The book is the file `book` in the folder that CARTS_HOME names, or else in `~/.local/share/flower-carts`. Each move is saved at once, and two windows can share the book. The screen warns you while saving is behind or isn't working. Quitting waits up to a minute for a slow disk, unless you give up with Ctrl-C.

A damaged book is renamed to `book.damaged-1`, or the next free number, and the screen says so. If the book is damaged or missing, or has lost a jam or a score, each open window puts back what it has seen there at its next key. So **quit every window before you delete the book.**

The book has these limits:
- The attempt played last replaces a longer one, even from a forgotten window, or after the book couldn't be read.
- If another window keeps the book locked for over a second, that counts as a failed save, even on quitting. So on a very slow disk, quitting one window during another's save loses its unsaved moves, and the game says so.
- A window that's suspended during a save keeps the others from saving until it's resumed.
- A window only knows of another's help once that has been saved and read, which takes a while on a slow disk.
- A kill can lose the last move, or a hint that was shown just before it. It can lose more while the screen warns about saving.
- An older version of the game sets a newer book aside as damaged.

## What's proved

`stet prove` proves these for every jam and every command. The proofs cover one command at a time in one window, and they don't cover the keyboard, the drawing or what's kept between keys.

- **The carts keep the rules.** They never overlap, no flower is lost, each new meeting causes exactly one swap, and a cart leaves only with its exact order. A cart can slide to another place in its lane whenever no cart is in the way.
- **Commands make only the move that you rolled, or the one that was hinted.** Undo gives back exactly the carts and flowers that you had, and so does taking back a restart. Calling off a wait costs no move.
- **A hint is for the flowers and positions that you have now,** and is the first move of a plan that clears the jam. The game says "no way" or "the search ran out" only when that's the search's answer.
- **A new jam can be cleared** in the number of moves that it gives as its shortest, and that number fits its rating.
- **A best score is a list of legal moves that clears its jam.** Showing help marks the attempt, no command but a restart removes the mark, and a marked attempt isn't scored as alone.
- **Each play is written in the window's copy of the book,** which loses no jam or score by that, or by reading the file. The exception is an entry with other carts under the same rating and number, which this version never makes.
- **The file is only replaced under its lock,** after a reading that found no damage.

Some of that rests on checks that are made as the game runs. The search isn't proved, so each plan is played to its end by the proved rules before it's used, and the game panics if that fails. It also panics if the rules refuse the moves of an attempt that comes back, and that they never do is only tested. A book's checksum and all its games are checked when it's read, but only the checksum vouches for a jam's carts and its shortest.

## What's only tested

`stet test --scripts` runs the tests. Many run the whole program on a simulated machine, and some run the built program in a terminal.

- **No plan is shorter than the search's, and "no way" is true.** The search is compared with a plain search on several hundred positions. Its limit is tested too.
- **Making a jam finishes,** and a number always gives the same jam.
- **The book reaches the disk and comes back the same,** with its jams, scores, help and restarts. The tests try older books, two windows that share help, damage, kills, power cuts and a failing disk.
- **Keys act within about a quarter of a second,** during a wait, with a book of 2,000 jams, or on a slow disk. Quitting waits for saving. Slow disks are only imitated, and the script that does so is skipped without strace.
- **Each key gives the right command, and the screen shows the right thing.** That includes drawing a hint before it can be played, and which jam comes next. Ctrl-Z during a wait has only been tried by hand.
