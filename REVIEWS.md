# Reviews

## 2027-01-09, of be97afe

**No bug found.** There are five gaps below for the owner to decide, and two blemishes.

### What was tried

The built page was played in Chromium, with real keys, workers and storage.

- **The rules.** 4,408 moves in 120 random linked cellars, of up to 10 by 10, agreed square by square with a model written for this review. So did each par.
- **Shortening.** Some 1,500 random solutions were counted, a third of them after an edit. Each worked just when the model said so, and none counted more than was made. Wherever the shortest walks win, the count was theirs.
- **Doing things twice, and getting work back.** Double clicks, Back and Forward round a trial, Undo after a rename or a delete, two tabs, and storage that's full or blocked.
- **Odd and large input.** Names with markup signs and emoji, damaged links, a link of 1,202 moves, huge and negative seeds, crowded rooms, and 500 drafts with 1,000 changes (under 0.1 s an edit).
- **Phones.** All twenty cellars fit at the three sideways sizes with a touch screen, whose buttons are larger than the ones that the tests measure.
- **Daily.** The generator, run in a test, finds a cellar for every date from 2027 to 2030.

### For the owner to decide

README.md allows each of these, but each could hurt a player. Plans are written as in rules/plan.stet.

1. **Should a hint know the maker's solution by the position, and not by the exact steps?** Try TICKET.md's big draft with the 42 moves of case 2, and open its link, whose solution begins DDR.
   - After DDR, Hint says "Push right." After RDD, which leaves the very same cellar, it says "The foreman can't tell from here. Restart, and ask again."
   - After DDRRRRRR and the mistake URD, it goes back 3 moves. After RDDRRRRR and the same mistake, it goes back all 11, so five good pushes are lost.
2. **Should one needed wait keep the needless ones in?** Draw `.@3~.... ........ ....4~.a`, with trails that last 9, and try it with LRLRLRLRLRRDDLRLRLRRRRR. It takes 17, of which the first ten only wait so that the spare 3 lands where it did. The same pushes win in 13, as RDDLRLRLRRRRR. Where the foreman gives up, such a count is the friend's par, and the dithering is in the replay. Of 296 random solutions that needed a wait, 13 counted more than their pushes need.
3. **Should wandering ever raise the count?** Draw `.@5~...2a .....#... .....#... .........`, with trails that last 1. LRRDRRURRR takes 10. With four idle steps first, as LRLRLRRDRRURRR, it takes 12. The shortest first walk lets a block skate, and the porter then has a detour that the maker never took.
4. **Should a second tab be able to make a deletion final?** With the workshop open in two tabs, delete a draft in one, and put a wall in the other. Undo takes back the wall and no more, in either tab, and the draft and its solution are gone. Delete doesn't ask first, and the help says that Undo takes back "any change to any draft, even deleting it". TICKET.md lets the limits on tabs stand.
5. **Should a half-played daily outlast midnight?** Make some moves in the daily, and reload on the next day. The new day's cellar opens, and nothing leads back to those moves. An earlier ticket settled this as built.

### Blemishes

- A hand-written link is filed by how its plan is spaced. Win `/shared?plan=@3.a%20....&drying=4&solution=RR`, and the same link with `%0A` for `%20` shows no best. The workshop never writes such a link.
- On an upright touch phone 320 pixels wide, the page is 333 wide, and the end of "Workshop" in the top bar is off the screen.
