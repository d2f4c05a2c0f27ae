# The Shrinking Ice Blocks

A crate puzzle in a warm cellar. Every push melts a layer off a block and leaves a wet trail that other blocks skate on, so you spend some of the ice to get the rest to its bays at just the right size.

- **Play** with the arrow keys or WASD, by swiping, or by tapping a square. Z or Ctrl+Z undoes, Y or Ctrl+Shift+Z redoes, and R restarts. A dashed outline shows where a push would end, with the size that it leaves on that square, or 0 if it leaves nothing. A block under a shelf has the only size on its square, so an outline there has no number.
- **Cellars** has twenty, of which the first eight teach the game. **Daily** and **Random** make new ones.
- **Hint** (H) shows the way to the next push, or takes you back to before the cellar was lost. **Solution** plays the whole thing.
- A cellar is **on the issued solution** when the porter, the blocks and every puddle's number are as they are at some point of it, however you got there. Hint then follows that solution, less any steps that only bring the cellar back to how it was. A wait stays in for as long as water is drying.
- **Workshop** lets you draw cellars of your own, try them, and send them as links. **Edit a copy** takes any cellar there.

Par earns three stars, and up to half as many moves again earns two. Your best results, your drafts and the moves in each half-played cellar stay in your browser, if it has room. A cellar that's played in two tabs keeps the moves of the one that moved last.

On a phone held sideways, the controls stand beside the cellar, and playing needs no scrolling. There, an order of more than three bays scrolls in its own box, as does a hint of more than some 70 steps. A name that's too wide for one line ends in an ellipsis. The workshop still scrolls.

The page is HTML and SVG, written in Stet. Stet's pages are experimental, and this one has only been tried in Chromium.

    stet run --watch    # serves the page, and needs Node 22.15 or later
    stet test           # needs Chromium too
    stet prove
    stet release        # writes site/dist

Serve site/dist at the top of a site, with index.html for any path that isn't a file.

## The workshop

- **Drafts** are listed oldest first, and the workshop reopens at the one that you last had open. A new one is an empty 7 by 4 room whose trails last 9. Deleting the open draft opens the first that's left, or a new one if none is. A copy has its cellar's starting position, size, drying time and name, and the issued solution as yours.
- **Try it** plays any draft that has a porter and a bay, whatever the foreman says. A trial has no par, stars, Hint or Solution. It starts afresh each time, touches no best result or unfinished moves, and can't be sent to anyone. A reload leads back to the workshop.
- **Your solution** is the moves of a finished trial, less any undone, unless the draft has one that works and takes no more moves, with both shortened as below. The draft keeps them as you made them, through every edit. They work if they fill the last bay of the drawing as it is now before any move is refused, and they count only that far. If another tab redraws the draft during a trial, the trial goes on as it began, and its moves don't replace a working solution unless they work too.
- **It's shortened** wherever it's counted or sent, and so is a copy's or an older draft's. The porter makes your pushes, from the same squares and in the same order, and takes a shortest walk to each on the drawing as it is now. A walk that's already as short as any stays as you made it. If the last bay is then filled at an earlier push, it ends there. A trial's own count is the moves that you made.
- **A wait that it needs stays in.** Shorter walks leave the floor wetter, so a block may skate where yours stopped. If the shortest walks then don't solve the cellar with your pushes, or take more moves than you made, every block has to land where it did for you. The porter still takes shortest walks, but paces to and fro where a trail has to dry, for as few moves as he can. No walk is then longer than yours.
- **Play it** and **Copy link** appear once the foreman has reported, if he solved the draft or your solution works. The link carries his solution if he has one, and otherwise yours, shortened.
- **A name** is any text, without spaces at its ends, cut to 40 characters. It goes in the link and heads the cellar. A linked cellar's results and unfinished moves are filed by its drawing and drying time, whatever its name.
- **Undo** and **Redo** are for the whole workshop, and all tabs share them. One press takes back the latest change, whichever tab made it: an edit, a kept solution, a whole rename, or a new, copied or deleted draft. That tab shows the draft if it still exists. The others keep their open draft, or go to the first if it's gone, and stay there. Switching drafts isn't a change, and another tab's change ends a rename. Undo and Redo reach 1,000 changes, and outlast a reload or a closed tab. If the browser is short of room, the drafts come first, and only the nearest changes are kept, or none.
- **The keys** that undo and redo in play do what those two buttons do, once for each press, however long it's held. In Name they belong to the field. They change no draft while the help is open, or in a trial.

## Limits

- One puddle with another number is enough to be off the issued solution. There a hint needs a search, and in a large, open cellar the foreman may give up. Hint then tells you to restart, or Go back takes you farther than it had to, though never past the last time that the cellar was on the solution.
- The foreman may give up on an open 10 by 10 room with a single block. Such a cellar gets its link only once you've solved it yourself.
- A linked cellar's par is the length of the link's solution, up to the move that fills the last bay. Opening a link shortens nothing, so one that was written by hand, or sent before solutions were shortened, may wander before the win. A maker's own solution may also have needless pushes. It still sets par, which can then be beaten.
- Results and unfinished moves are filed under a date, a number or a name. Yesterday's daily can't be reopened.
- A solution of more than 1,000 moves goes after a `#` in its link, so that no host refuses the address. An app that the link is sent through may still cut it short.
- A name's 40 characters are Unicode's code points, so a flag or a letter with a separate accent counts as two.
- Drafts stay in one browser, and share its 5 MB or so. A change that the page says it couldn't save lasts only until a reload, or until another tab saves one.
- A browser has no lock on its storage, so if two tabs change drafts within a few milliseconds, one change may be lost. One that's killed can lose the last minute of saves.
- A tab that still has the page from before there was a list goes on saving its one draft. Once the list has been changed, what's drawn there no longer reaches it. A change in a tab that has that page, or any other from before Undo was shared, may still drop Undo.

## The rules

These are **proved**, for every cellar and every move. The foreman is the game's solver.

**Moving**

1. A push removes exactly one layer from each block that moves, and none from any other.
2. Sliding is decided by the floor as it was before the push. A block goes straight, crosses only wet squares, and stops on a wet one only if something's in its way. It never passes through or overtakes another block, unless that one has melted away.
3. A push moves the whole row of touching blocks, and nothing else. A move is refused exactly when the porter or a block in that row doesn't fit the next square, or the row has a delivered block. A refused move changes nothing.
4. A push wets each block's path, from where it stood to where it stops. Every move takes all other water one move nearer to dry.
5. A bay holds only a block of its marked size, and that block never moves again. A cellar is solved exactly when every bay has one.
6. No block larger than 2 is ever under a shelf, and the porter never is. Nothing is in a wall, or shares a square.
7. Two cellars that look alike still do after the same move, however they came about.

**Playing**

8. **Every cellar is issued with a replayed solution.** Outside a trial, a cellar opens exactly when it starts unsolved, no move of its solution is refused, and every bay ends up filled. That's checked each time one is opened, whether it's numbered, generated or from a link. The solution is kept only as far as the move that fills the last bay.
9. The cellar that you're playing is always where your counted moves lead from its start. When you come back to it, it has all of your saved moves. If one of them is refused, or they finish it, it starts afresh.
10. The outlines are just the squares where your next push could bring a block to a stop, and no square has two. Each has the size of the block that the push leaves there, or 0 if it leaves none.
11. A solution that the foreman finds works, and no shorter one does. If you're told that a cellar can't be finished, or that too much ice has melted, it really can't be. He may give up instead, as he does in some large, open cellars.
12. On the issued solution, Hint always gives directions, however you got there. Anywhere, following them leaves the cellar solvable. That they keep to that solution, with no loops, and bring you nearer to a win is only tested.
13. Going back as far as a hint says leaves the cellar solvable. If the foreman can tell which move lost it, you keep every move before that one. Either way, you keep at least your moves up to the last time that the cellar was on the issued solution, which may be its start.
14. Recording a win keeps the better of it and the earlier result, and changes no other cellar's. Par or fewer moves earn three stars, up to half as many again earn two, and more earn one.

**The workshop**

15. Your solution works exactly when its moves, as you made them, fill the last bay before any is refused.
16. Shortened, it takes no more moves than you took to fill the last bay, and its last move fills that bay. That's checked each time by a replay, and your own moves stand in if the shorter ones fail. That it has your pushes, and leaves any wandering out, is only tested.
17. A trial whose moves work becomes your solution, unless the one that you have works and counts no more. No trial replaces a working solution with a longer or a broken one.
18. A link is offered for the draft as it's drawn, with moves that solve it. They're the foreman's if he has any, and otherwise yours, shortened. If he has reported and those moves work, there is a link. With your moves, its par is their count.
19. A change to one draft leaves every other as it was, and the list is never empty. Redrawing or renaming a draft keeps every move of its solution, though they may stop working.
20. One Undo takes back a change or a Redo, and one Redo takes back an Undo, to the very same drafts. That holds only while the workshop still has its Undo, which a full browser may not save. That it reaches 1,000 changes, and that all tabs share it, is only tested.

**Where the proofs stop.** They end before the page. So these are only tested: turning keys and clicks into moves and changes, drawing the answers, writing and reading links and plans, saving, and sharing between tabs. The proofs also take the grid's geometry, such as which way is up, as given, and they don't rule out a crash or a search that never ends.

These are **only tested**:

- Reading a plan, and the geometry. rules/model.tests is a second, plain version of the game that shares no code with the first, and the two are played side by side in 500 random cellars.
- The solver doesn't give up on a small cellar. In 3,000 of them, with up to four blocks, several bays and any drying time, it agrees with the model's search of every position.
- Nor does it give up in a numbered cellar, wherever the player has got to. A test counts all the positions that it could meet.
- In small cellars that were issued with a shortest solution, a hint is on a shortest way and ends at the next push, and the way back is no longer than it has to be. On a solution that wanders, a hint takes only that solution's steps, and comes to no position twice.
- Go back takes back the moves that the hint names, even if they're more than the 1,000 that Undo remembers. Redo can't bring so many back.
- A walking route is a shortest one, and pushes nothing.
- A shortened solution has your pushes and the shortest walks, or else no more waiting than lands each block as yours did. In over 3,000 random solutions, it agrees with a search of the model.
- Each numbered cellar's par is the fewest moves possible, which a test has the solver confirm.
- Each numbered cellar's tip is true of its solution, as rules/tips.tests reads it.
- The generator finds a cellar for each seed that was tried, with a solution that skates and spends a spare block.
- A date, a number or a name goes on giving the same cellar, which matters because best results are filed under it. rules/pinned/ has all twenty numbered cellars and a sample of 60 generated ones, so a change that touches only other seeds would get past it. If a pinned cellar ever changes, the generator is mended and the pin stays.
- If no worker can be started, as when the connection has gone, hints and the workshop still work, and Daily and Random offer to try again.
- At 800 by 360, 844 by 390 and 667 by 375, a cellar, its status line and its controls fit the window, and so do the replay and the panel after a win. That's measured for every numbered cellar, whose squares are at least 32 pixels wide, for a few extreme linked ones, and for a trial.
- From 320 pixels wide, the whole top bar is in the window, and no screen scrolls sideways. That's measured at 18 widths, upright and sideways, with and without a touch screen.
- Whatever is done in the workshop, in either of two tabs, it changes no other draft and one more press takes it back, even after a reload. A tab that has missed another's change doesn't save over it, and its Undo takes that change back. In three tabs that take turns at random, Undo and Redo go through one line of changes, and no tab is moved off a draft that still exists.
- In the workshop, each key for Undo or Redo does what its button does, wherever the last change left the focus. The browser's own undo reaches the name only from inside its field.
- The workshop's links open as their drafts, a copy is the cellar that it was made from, and names are trimmed and cut.
- The one draft of an older page opens as the first in the list, with its Undo and Redo.
- Undo, redo and restart, keeping results and moves in the browser, and what the page draws and says.

The choice of sound for a move is tested, but how it sounds isn't.

### Where the brief was silent

- The layer comes off at the shove, so it's the smaller block that has to fit a shelf or match a bay.
- A bay stops a block of the wrong size as a wall would. The porter can walk over an empty one.
- A block of size 1 still slides when it's pushed, and then is gone.
- A skating block stops at another block without moving it.
- Steps and pushes both count as moves, and each cellar says how many a trail lasts for.

## The code

| In site/src | What's there |
|-|-|
| rules/ | The game, with no vars or views. Start with ice.stet, cellar.stet and puzzle.stet, which have the claims about play. Those about hints are in advice.stet and course.stet. Those about the workshop are in drafts.stet, history.stet and own_solution.stet, which checks what walks.stet proposes. The solver's proof is in proofs/solver.stet, and rests on supply.stet, fingerprint.stet and likeness.stet |
| picture/ | The SVG drawings |
| play/ | The screen on which a cellar is played. A trial shares its bench.stet |
| workshop/ | The editor, the list of drafts and trials |
| The rest | The other screens, the frame round them, saved progress, the workers and sound |

Of Stet's parts it uses the look, icons, dialog, shortcuts, tooltips and, for moves, extra/undo. The workshop has an Undo of its own, because extra/undo keeps a whole copy for each step, and a thousand copies of every draft wouldn't fit in the browser. It leaves out toasts, because each message is about the position on the board and should stay until that changes. It leaves out tabs for the drafts, because the list stands inside the editor that it switches, and has no panel. It has no table, menu or list to reorder.
