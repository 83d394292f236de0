# Flower Carts at the Crossing

A sliding block puzzle for the terminal. Carts trade flowers whenever they stop hatch to hatch, and each has to leave by its gate with exactly its order.

    stet build
    tmp/main                # the jam you played last, or at first a gentle one
    tmp/main busy           # a random busy jam
    tmp/main gridlock 9     # a rating and a number always give the same jam

It needs a UTF-8 terminal of at least 80 columns and 23 rows, and can be played without color.

## How to play

    ╭────────╔═══════╗────────╮
    ◀✿ ROSE  ║░░ 8 ░░║ ❋ iris │
    ╰────────╚═══════╝────────╯

This is cart 8. It points at its gate, and the striped square is its hatch. When it stops with that square next to another cart's hatch, each gives the other its front bunch, which is in capitals, and puts the new one at the back. Rolling past doesn't count. A cart that's ready to leave may have to stay, to carry flowers between two that can never meet.

| Key | What it does |
|-|-|
| 1 to 8, Tab | Choose a cart |
| Arrows | Roll it along its lane, or out through its gate |
| Space, Enter | Stop it there. That's one move, and so is leaving |
| Esc | Put it back without stopping, or call off a wait |
| u, Backspace | Undo a move, or a restart |
| h | Show a hint. Once it's shown, press h again to play that move |
| r | Restart this jam |
| n, +, - | Make a new jam: of the same rating, harder or easier |
| b | Open the book of jams. Up and Down choose, Enter opens a jam, and Esc or b closes the book |
| ? | Show the rules |
| q | Quit |

Capital letters work too.

A restart can be taken back until your next move in that jam, even if you leave the jam or quit in between. If a cart is rolling, u puts that back first.

A hint or a new jam can take a few seconds. Meanwhile Esc calls it off, and q or Ctrl-C quits. During a search h does nothing, and any other command calls the search off and then acts as usual. During the wait for a new jam, n, + and - skip on to a further one, and the other commands do nothing.

A jam is rated by its shortest solution: *gentle* up to 9 moves, *busy* up to 13, *tangled* up to 17, and *gridlock* beyond that.

## The book

Every jam that you play goes in the book, with your latest attempt and two best scores: the fewest moves alone, and the fewest with help. An attempt has had help once it has been shown a hint or "no way", and only a restart washes that out. Taking the restart back brings that help back, with any that was shown since. However you come back to an unfinished jam, it's as you left it, with every undo.

The book is the file `book` in the folder that CARTS_HOME names, or else in `~/.local/share/flower-carts`. Each move is saved at once, and two windows can share it. A damaged book is renamed to `book.damaged-1`, or the next free number, and a new one begins. The screen says so, as it does while saving is behind or isn't working. A slow disk doesn't hold up the keys, and quitting waits up to a minute for it, unless you give up with Ctrl-C.

If the book is damaged or missing, or has lost a jam or a score, each open window puts back what it has seen there at its next key. So **quit every window before you delete the book.**

The book has these limits:
- The attempt played last replaces a longer one, even from a forgotten window, or after the book couldn't be read.
- If another window keeps the book locked for over a second, that counts as a failed save, even on quitting. So on a very slow disk, quitting one window during another's save loses its unsaved moves, and the game says so.
- A window that's suspended during a save keeps the others from saving until it's resumed.
- An older version of the game sets a newer book aside as damaged.
- A window only knows of another's help once that has been saved and read, which takes a while on a slow disk.

## What's proved

For every jam and every move (src/geometry.stet, src/trading.stet, src/jam.stet and src/game.stet):
- Carts never overlap. A cart can slide to another place in its lane exactly when no cart is in the way, and can leave exactly when its way is clear and it has its exact order.
- A move that's accepted is the one that's made. A refused move changes nothing.
- A cart that stops swaps exactly once with each cart that it newly meets, lowest number first, and no other bunch moves.
- However long a game goes on, no order changes, and nor does the number of any flower, counting those that have been driven away.
- Undo restores the carts and flowers from before the last move.

These claims describe squares and meetings in their own terms, in src/geometry.stet, so they don't rely on the code's geometry.

For whatever the player does (src/app.stet, src/jobs.stet and `status` in src/wording.stet):
- A game gets from its start to the present crossing only by legal moves, and a rolling cart never overlaps another.
- A hint on the screen is the first move of a plan that clears the jam from the current flowers and positions. Its swaps are the ones that the move makes, and its count is that plan's length. Asking again plays that move.
- "There's no way" and "The search ran out" are shown only while that's the search's answer for the current crossing.
- When there's no wait and the book is closed, rolling takes the chosen cart one square, or out, whenever the rules allow it. Stopping, putting back, undoing, restarting and choosing a cart by its number do what they say, and no command makes a move other than the one that's rolled or hinted.
- A restart that throws away moves can be taken back until the next move, even after another restart. That gives exactly the carts, flowers, moves and undo from before it, with no cart chosen or rolling.
- Asking for a hint puts a rolling cart back. During the search h changes nothing, and any other command calls it off and then does the same as usual.
- Asking for a new jam moves nothing. During that wait, only Esc and asking for a further jam change anything.
- Esc calls off either wait, and leaves the carts, flowers, chosen cart, moves and undo as they were, with any cart that's still rolling.
- An answer is taken only if it's for the very search or jam that's being waited for. Any other changes nothing.
- h makes no move unless a hint is the current message. That it has been drawn by then is only tested.
- Asking for a hint doesn't start another search while the last one's answer is on the screen.

These proofs start at the command that a key stands for, and end at the carts and the message that are handed to the screen.

For the book that a window holds (src/entry.stet, src/book.stet, src/bookkeeper.stet and src/app.stet):
- A best score is a list of legal moves that clears its jam, even in a book that was read from the disk. Play only changes a score to the game that has just been finished, and only changes "alone" if that attempt isn't marked as helped.
- Showing a hint or "no way" marks the attempt as helped, and no command but a restart removes the mark. No other answer to a search counts as help, or changes the book.
- Taking a restart back keeps that mark, whether it was made before the restart or since. It changes no score, and is no new best.
- Each move, undo or restart that changes the game is written in the book as the jam's latest attempt, along with any restart that can still be taken back. So is each hint or "no way".
- A restart at move 0 of an attempt that has had no help leaves the attempt and the book just as they were.
- Adding plays to a book removes no jam, and makes no score worse. Of two attempts it keeps the one with the later time. The exception is an entry that has other carts under the same rating and number, which this version never makes: that's replaced.
- Opening a jam gives the book's unfinished attempt, with its moves and help, or else a fresh one. No cart is chosen or rolling, and no hint shows. The same moves always give the same carts, flowers and undo (src/game.stet).
- A restart in one jam is never taken back in another.
- While the book is open, no command of the game changes anything. Opening and closing it leaves the game as it was, apart from calling off a search.
- Whatever the file holds now, reading it costs a window no jam or score that it has read before, except one that the file has other carts for. That the window then puts them back is only tested.
- The file is only replaced after the lock has been taken and its last reading found no damage (src/book_file.stet).

These proofs cover one command at a time, in one window. Between keys, the window hands its plays over for saving and gets a new copy of the book, and that's only tested. So it isn't proved that a jam, a score or a restart is still there when you come back to it. Nor is it proved that help shown in another window counts.

For every new jam (src/generator.stet):
- It can be cleared in the number of moves that it gives as its shortest, and that number fits its rating.
- It has 5, 6, 7 or 8 carts, by its rating, in at least two lengths. No hatches touch, and most carts lack their order.

## What's checked at run time

The search itself isn't proved. Every plan that it finds, for a hint or a new jam, is played to its end by the proved rules before it's used, and the program panics if that fails. What's said above about clearing a jam rests on that check.

Each time that the book is read, its checksum is tested, and all of its attempts and scores are played by the proved rules, and so are the moves that a restart threw away. A jam's carts and its shortest aren't worked out again, so only the checksum vouches for those.

Taking a restart back plays its moves again by those rules, and the program panics if they refuse one. That they never do is only tested.

## What's only tested

- That no plan is shorter, and that "no way from here" is true. The fast search is compared with a plain one on 200 jams of 2 to 4 carts, on 16 new jams of 5 to 8 carts, and on over 400 positions that follow from those (test/searches.stet). Its packed rules are compared with the proved ones, move by move, on up to 12 carts.
- That a search gives up at its limit and doesn't call that a dead end, and that a hint's limit is 2,000,000 positions. test/run.stet reaches that in the built program.
- That some cart in a new jam has to make way for another, and that a number always gives the same jam.
- That making a jam finishes. It tries random jams until one fits, which for a gridlock can take a few seconds.
- That a hint or a new jam is drawn before any key can act on it (src/view.tests).
- That the work goes on in the background (src/background.stet), that keys act within a quarter of a second meanwhile, and that work which is called off stops using the processor. test/run.stet tries those in the built program, with quitting, resizing and Ctrl-L. Ctrl-Z during a wait has only been tried by hand.
- That what's in a window's book reaches the disk and reads back the same, and that a kill loses at most the last move, or a hint that was shown in the few milliseconds before it. So are sharing the book between windows, setting a damaged one aside, putting back what it has lost, and carrying on when saving fails. src/autosave.tests runs the whole program on a simulated machine, with kills, power cuts and a failing disk.
- That a restart washes help out, and that help from another window counts just as a window's own does. src/app.tests tries every run of five moves, undos, restarts, hints and reopenings both ways.
- That keys act within about a quarter of a second on a slow disk, and that quitting waits for saving. src/autosave.tests has slow syncs and a disk that hangs, and test/slow_disk.stet delays the built program's renames, opens and syncs with strace. That script is skipped where strace doesn't run.
- That a book from the previous version still opens.
- That a jam in the book opens within a second, and that keys act within a quarter of a second with 2,000 jams (test/quick_book.stet).
- Which key gives which command, which cart Tab chooses, which rating and number n, + and - ask for, and which jam the game starts with.
- The wording of a hint, the other messages, such as the swaps that a stop announces and the praise for a victory, the book's order and counts, and all the drawing.
