# Reviews

## 2027-01-09, of be97afe

**No bug found.** There are five gaps below for the owner to decide, and two blemishes.

### What was tried

The built page was played in Chromium, with real keys, workers and storage.

- **The rules.** 4,408 moves in 120 random linked cellars, of up to 10 by 10, agreed square by square with a model written for this review. So did each par.
- **Shortening.** Some 1,500 random solutions were counted, a third of them after an edit. Each worked just when the model said so, and none counted more than was made. Wherever the shortest walks win, the count was theirs.
- **Doing things twice, and getting work back.** Double clicks, Back and Forward round a trial, Undo after a rename or a delete, two tabs, and storage that's full or blocked.
- **Odd and large input.** Names with markup signs and emoji, damaged links, a link of 1,202 moves, huge and negative seeds, crowded rooms, and 500 drafts with 1,000 changes (under 0.1 s an edit).
- **Phones.** All twenty cellars fit at the three sideways sizes with a touch screen, whose buttons are larger than the ones that the tests measure.
- **Daily.** The generator, run in a test, finds a cellar for every date from 2027 to 2030.

### For the owner to decide

README.md allows each of these, but each could hurt a player. Plans are written as in rules/plan.stet.

1. **Should a hint know the maker's solution by the position, and not by the exact steps?** Try TICKET.md's big draft with the 42 moves of case 2, and open its link, whose solution begins DDR.
   - After DDR, Hint says "Push right." After RDD, which leaves the very same cellar, it says "The foreman can't tell from here. Restart, and ask again."
   - After DDRRRRRR and the mistake URD, it goes back 3 moves. After RDDRRRRR and the same mistake, it goes back all 11, so five good pushes are lost.
2. **Should one needed wait keep the needless ones in?** Draw `.@3~.... ........ ....4~.a`, with trails that last 9, and try it with LRLRLRLRLRRDDLRLRLRRRRR. It takes 17, of which the first ten only wait so that the spare 3 lands where it did. The same pushes win in 13, as RDDLRLRLRRRRR. Where the foreman gives up, such a count is the friend's par, and the dithering is in the replay. Of 296 random solutions that needed a wait, 13 counted more than their pushes need.
3. **Should wandering ever raise the count?** Draw `.@5~...2a .....#... .....#... .........`, with trails that last 1. LRRDRRURRR takes 10. With four idle steps first, as LRLRLRRDRRURRR, it takes 12. The shortest first walk lets a block skate, and the porter then has a detour that the maker never took.
4. **Should a second tab be able to make a deletion final?** With the workshop open in two tabs, delete a draft in one, and put a wall in the other. Undo takes back the wall and no more, in either tab, and the draft and its solution are gone. Delete doesn't ask first, and the help says that Undo takes back "any change to any draft, even deleting it". TICKET.md lets the limits on tabs stand.
5. **Should a half-played daily outlast midnight?** Make some moves in the daily, and reload on the next day. The new day's cellar opens, and nothing leads back to those moves. An earlier ticket settled this as built.

### Blemishes

- A hand-written link is filed by how its plan is spaced. Win `/shared?plan=@3.a%20....&drying=4&solution=RR`, and the same link with `%0A` for `%20` shows no best. The workshop never writes such a link.
- On an upright touch phone 320 pixels wide, the page is 333 wide, and the end of "Workshop" in the top bar is off the screen.

## 2027-01-09, a second review, of 8ce9c54

**One bug found,** in the outlines. There are also two gaps for the owner to decide, and three blemishes.

### The bug: an outline says 0 where a block will survive

Push a row whose front block has size 1, so that it melts away and the block behind skates to the same square.

- **Input.** Open `/random/2`, play RUUUULLDLDLLUU, and look at the outline on column 7, row 1.
- **Right answer.** It should show a 3, since the next push, to the right, leaves a block of size 3 there. README.md says that an outline shows where a push would end, and lets its number go missing only under a shelf.
- **What it did.** The only number that can be seen is 0, so the push looks as if it would melt the ice that the order needs. Yet Hint says "Push right.", and RRRRR then wins at par.

Cellar 9 does the same after DLLUULLLDDRR, on column 6, row 3. The smallest case is `/shared?plan=@42.....%20......2a&drying=4&solution=DRRRRRR` after R, which shows 0 where a 2 lands. Its mirror image, `/shared?plan=.....24@%20a2......&drying=4&solution=DLLLLLL` after L, shows the 2. The page's text has both numbers, so look at a screenshot.

### What was tried

The released page was played in Chromium, where the first review hadn't looked.

- **Hints and the foreman.** In 72 small random cellars, played with Undo, Restart and reloads, 364 hints, 17 presses of Go back and every report agreed with a search written for this review. The slowest hint, in a lost 10 by 10 room, took 5 s. Repeated hints and edits didn't pile up.
- **The page's own generator,** which is Wasm. All 60 pinned seeds gave their cellars, each with the fewest moves as par. Daily followed the local date in four time zones.
- **Upgrades.** Results, unfinished moves, drafts and Undo that were saved by builds of ed904cd and 6678165 opened in today's. A solution of 42 moves became 28.
- **Input.** Taps at eight window sizes, keys in and after a dialog, the replay's controls, a name typed through an IME, and links with tracking tags added.
- **Interruptions.** A lost connection and its return, Back and Forward between random cellars, and coming back to 5,000 moves.

### For the owner to decide

1. **Should Ctrl+Z in the workshop be its Undo?** Type "mine" as the name, put a wall at (1, 1), and press Ctrl+Z. The wall stays, and the draft becomes "Untitled", since the browser undoes the typing. The Undo button brings the name back. Ctrl+Z does undo a move in play, and the help lists Z as Undo, but Z does nothing in the workshop.
2. **Should a forgotten tab save over a longer attempt?** Open cellar 14 in two tabs, make 20 moves in one, and then one move in the other. Reload the first, and it has only that one move. README.md gives this limit, and TICKET.md lets it stand.

### Blemishes

- If a new build replaces the site under an open tab, Daily says to check the connection, and Try again doesn't help.
- On a Cyrillic keyboard, the key in D's place doesn't move the porter. The arrows do.
- A name of 39 letters and a flag is cut through the flag, and ends in a stray 🇫.
