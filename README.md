# The Shrinking Ice Blocks

This is a crate puzzle that you play in a browser. You're a porter in a warm cellar, and have to deliver blocks of ice to marked bays at exactly the right size. Every push melts a layer off a block and leaves a wet trail that other blocks skate on, so you spend some of the ice to get the rest there large enough.

There are twenty numbered **Cellars**, of which the first eight teach the game. **Daily** and **Random** make new ones, and in the **Workshop** you can draw your own and send them as links.

## Run it

The page is HTML and SVG, written in Stet. With Stet and Node 22.15 or later, serve it from this folder:

    stet run --watch

1. Open <http://127.0.0.1:8080/cellars/1>. The block is a 5, and the bay wants a 2.
2. Press the arrow keys Right, Right, Right, Up, Right and Down. The page says "Delivered in 6 moves!", and gives you three stars.
3. Open <http://127.0.0.1:8080/shared?plan=@3.a&drying=4&solution=RR>. This link holds a whole cellar: the porter (`@`), a block of size 3, bare stone (`.`) and a bay for size 1 (`a`). Press Right twice to win it.

These commands check the game and build it:

    stet prove      # proves the claims
    stet test       # runs the tests, and needs Chromium
    stet release    # writes site/dist

Serve site/dist at the top of a site, with index.html for any path that isn't a file.

## The rules

The rules under **Proved** hold for every cellar and every move, and those under **Only tested** have been tried on examples or at random.

The proofs end before the page, so keys, clicks, drawing, links, saving and tabs are only tested. They take the grid's geometry as given, and they don't rule out a crash or a search that never ends.

### Moving

**Proved**

- A push moves the whole row of touching blocks, and nothing else. It removes exactly one layer from each block that moves.
- Sliding is decided by the floor as it was before the push. A block goes straight, crosses only wet squares, and stops on a wet one only if something's in its way. It never passes through or overtakes another block, unless that one has melted away.
- A push wets each block's path, from where it stood to where it stops. Every move takes all other water one move nearer to dry.
- A bay holds only a block of its marked size, and that block never moves again. A cellar is solved exactly when every bay has one.
- No block larger than 2 is ever under a shelf, and the porter never is. Nothing is in a wall, or shares a square.
- A move is refused exactly when the porter or a block in the row doesn't fit the next square, or the row has a delivered block. A refused move changes nothing.
- Two cellars that look alike still do after the same move, however they came about.

**Only tested.** The brief left these open. The layer comes off at the shove, so it's the smaller block that has to fit a shelf or match a bay, and a block of size 1 slides before it's gone. A bay stops the wrong size as a wall would, but the porter can walk over an empty one. Steps and pushes both count as moves, and each cellar says how many a trail lasts for. A second, plain version of the game is played beside the real one in 500 random cellars, which also tests the geometry and the reading of plans.

### Playing

**Proved**

- Every cellar is issued with a replayed solution. Outside a trial, a cellar opens exactly when it starts unsolved, no move of its solution is refused, and every bay ends up filled. That's checked each time one is opened. The solution is kept only as far as the move that fills the last bay, and *par* means its length.
- Par or fewer moves earn three stars, up to half as many again earn two, and more earn one. Recording a win keeps the better result, and changes no other cellar's.
- The cellar that you're playing is always where your counted moves lead from its start. When you come back to it, it has all of your saved moves, but starts afresh if one is refused or they finish it.
- Dashed outlines mark just the squares where your next push could bring a block to a stop. A square has one at most, with the size that the push leaves there, or 0 if it leaves nothing.

**Only tested**

- You move with the arrow keys or WASD, by swiping, or by tapping. A tap pushes a block beside the porter, or sends him on a shortest walk that pushes nothing. Z or Ctrl+Z undoes, Y or Ctrl+Shift+Z redoes, R restarts, and **Solution** plays the issued solution.
- Your results and the moves in each half-played cellar stay in your browser, if it has room. A cellar that's played in two tabs keeps the moves of the one that moved last.
- A block under a shelf has the only size on its square, so an outline there has no number.
- Each numbered cellar's par is the fewest moves possible, and its tip is true of its solution.
- The generator finds a cellar for each seed that was tried, with a solution that skates and spends a spare block.
- Results are filed under a cellar's name, date or number, so each has to go on giving the same cellar. Tests pin all the numbered ones and 60 generated ones, and if one changes, the code is mended and the pin stays.
- If no worker can be started, hints and the workshop still work, and Daily and Random offer to try again.
- From 320 pixels wide, the top bar fits and no screen scrolls sideways. On a phone held sideways, the controls stand beside the cellar and playing needs no scrolling, with squares of at least 32 pixels in a numbered cellar, as measured at 800 by 360, 844 by 390 and 667 by 375. There, a long name ends in an ellipsis, and more than three bays or a hint of over some 70 steps scroll in their own box.
- Each kind of move has its sound, though no test listens to it.

### Hints

**Hint** (H) shows the way to the next push, or offers to **Go back** to before the cellar was lost. It asks the foreman, who is the game's solver. A cellar is *on the issued solution* when the porter, the blocks and every puddle's number are as they are at some point of it, however you got there.

**Proved**

- A solution that the foreman finds works, and no shorter one does. If you're told that a cellar can't be finished, or that too much ice has melted, it really can't be. He may give up instead.
- On the issued solution, Hint always gives directions. Anywhere, following them leaves the cellar solvable.
- Going back leaves the cellar solvable, and keeps at least your moves up to the last time that it was on the issued solution. If the foreman can tell which move lost it, you keep every move before that one.

**Only tested**

- On the issued solution, a hint follows it, less any steps that only bring the cellar back to how it was. A wait stays in for as long as water is drying.
- The foreman never gives up in a numbered cellar, and in 3,000 small ones he agrees with a search of every position. In a small cellar that was issued with a shortest solution, a hint is on a shortest way, and the way back is no longer than it has to be.
- Go back works even past the 1,000 moves that Undo remembers, though Redo can't bring so many back.

### The workshop

**Proved**

- The list of drafts is never empty, and a change to one leaves every other as it was. Redrawing or renaming a draft keeps every move of its solution.
- *Your solution* works exactly when its moves, as you made them, fill the last bay of the present drawing before any is refused.
- A trial whose moves work becomes your solution, unless the one that you have works and counts no more. No trial replaces a working solution with a longer or a broken one.
- Once the foreman has reported, there's a link if he solved the draft or your solution works. It's for the draft as it's drawn, and carries his moves if he has any. Otherwise it carries yours, and its par is their count.

**Only tested**

- Drafts stay in your browser and are listed oldest first, and the workshop reopens at the one that you last had open. A new one is an empty 7 by 4 room whose trails last 9. Deleting the open draft opens the first that's left, or a new one.
- **Edit a copy** makes a draft of any cellar, with its start, size, drying time and name, and the issued solution as yours.
- **Try it** starts a trial of any draft that has a porter and a bay, whatever the foreman says. A trial has no par, stars, Hint or Solution. It starts afresh each time, touches no results or unfinished moves, and can't be sent, and a reload leads back to the workshop. It goes on as it began if another tab changes the draft. Moves that you undo are no part of its solution.
- **Play it** and **Copy link** give the link, which opens as the draft.
- A name is any text, trimmed and cut to 40 characters. It goes in the link and heads the cellar, but results and unfinished moves are filed by the drawing and its drying time.
- The one draft of an older page opens as the first in the list, with its Undo and Redo.

### Shortening your solution

A draft keeps your moves as you made them, but they're shortened wherever they're counted, compared or sent.

**Proved.** The shortened solution takes no more moves than you took to fill the last bay, and its last move fills that bay. That's checked each time by a replay, and your own moves stand in if the shorter ones fail.

**Only tested,** against a search of over 3,000 random solutions:

- The porter makes your pushes, from the same squares and in the same order, and takes a shortest walk to each on the present drawing. He takes your walk if that's as short as any, and stops early if an earlier push fills the last bay.
- Shorter walks leave the floor wetter, so a block may skate where yours stopped. If they then don't solve the cellar, or take more moves than you made, every block has to land where it did for you. The porter then paces to and fro where a trail has to dry, for as few moves as he can, and no walk is longer than yours.

### Undo in the workshop

**Proved.** One Undo takes back a change or a Redo, and one Redo takes back an Undo, to the very same drafts, for as long as the workshop has those steps.

**Only tested**

- All drafts and all tabs share one Undo and Redo, which reach 1,000 changes and outlast a reload or a closed tab. If the browser is short of room, the drafts come first, and only the nearest changes are kept, or none.
- A change is an edit, a kept solution, a whole rename, or a new, copied or deleted draft. Switching drafts isn't one, and another tab's change ends a rename.
- The tab where you press shows the draft that changed, if it still exists. Others keep their open draft, or go to the first if it's gone, and stay there. A tab that has missed another's change doesn't save over it.
- The keys that undo and redo in play work here too, once for each press, however long it's held. In Name they belong to the field, and the browser's own undo reaches it from nowhere else. They change no draft while the help is open, or in a trial.

## Limits

- Stet's pages are experimental, and this one has only been tried in Chromium.
- One puddle with another number is enough to be off the issued solution. There the foreman has to search, and in a large, open cellar he may give up. Hint then tells you to restart, or Go back takes you farther than it had to.
- He may also give up on a draft as simple as an open 10 by 10 room with one block, which gets its link only once you've solved it.
- A linked cellar's par can be beaten if its solution has needless pushes or waits, or wanders, as one in a hand-written or an old link may.
- A hand-written link is filed by how its plan is spaced, so the same cellar with `%0A` for `%20` has a best result of its own.
- A solution of more than 1,000 moves goes after a `#` in its link, so that no host refuses the address. An app that the link is sent through may still cut it short.
- A name's characters are Unicode's code points. So a flag or a letter with a separate accent counts as two, and the cut can go through it, leaving a stray 🇫.
- WASD and the other letter keys go by their letters, so on a Cyrillic keyboard the key in D's place does nothing. The arrows work.
- Yesterday's daily can't be reopened.
- If a new build replaces the site under an open tab, Daily may say to check the connection. Try again doesn't help then, but a reload does.
- Drafts share one browser's 5 MB or so. A change that the page says it couldn't save lasts only until a reload, or until another tab saves one.
- A browser has no lock on its storage, so if two tabs change drafts within a few milliseconds, one change may be lost. One that's killed can lose the last minute of saves.
- A change in a tab that still has an older page may drop Undo. If that page is from before there was a list, what's drawn there no longer reaches the list once that has been changed.

## The code

| In site/src | What's there |
|-|-|
| rules/ | The game and its claims, with no vars or views. Start with ice.stet, cellar.stet and puzzle.stet. Hints are in advice.stet and course.stet, and the workshop's rules are in drafts.stet, history.stet and own_solution.stet. model.tests is the plain version of the game, and shares no code with the real one. |
| picture/ | The SVG drawings. |
| play/ | The screen on which a cellar is played. A trial shares its bench.stet. |
| workshop/ | The editor and trials. changes.stet has what a maker can do, drawing_board.stet has the open draft, and saved_drafts.stet saves and follows other tabs. |
| The rest | The other screens, their frame, saved progress, the workers and sound. The page tests share reading.tests, waiting.tests and big_room.tests. |

site/style.css names the kinds of phone that the other style sheets lay out.

Of Stet's parts the page uses the look, icons, dialog, shortcuts, tooltips and, for moves, extra/undo. The workshop does without extra/undo, because a thousand copies of every draft wouldn't fit in the browser. There are no toasts, because each message is about the position on the board and should stay until that changes. The drafts aren't tabs, because their list stands inside the editor that it switches. There's no table, menu or list to reorder.
