# Reviews

## 2027-01-08, at d0fe47a

Two bugs were found. Both need a link or a save that the page didn't write itself. None was found in ordinary play, making or restocking.

### What was tried

All of it was on the built page, in Chromium.

- 40 random games on copies of the nine, by the keys, against a separate model written from README.md. They mixed moves, changes of stock, moving a tree, both kinds of Undo and Redo, Start over, reloads, and links opened in a fresh browser. The tray, checklist, gaps and target agreed in all 2,600 comparisons.
- Random drags and keys in the maker, all undone and redone. Odd numbers and names, shortcuts behind each dialog, and links that were repeated, escaped, or had a query or a stray last character.
- Two tabs, storage filled to its real limit, damaged saves, and three sizes of phone.
- Wild wood with its whole stock on the trees, 50 times over. That opened in about a second.

### Bugs

**1. A link can open a grove that no player can win.** Add this to the page's address:

    #grove=F8iga4NgOv4-9YNBAYPfMHBCPrZDT2RkQITxOplB5HRx-aEEXlmLrfiyXdsAGNMYxMAv34T7Rqt6TKXx_AAAAQCiBbguMUPFtVPUAf7CI7MAGNc4TxhIAADCI7MAGIIYVRhaAACiAk5zi63AEHAAwPFbGZoBQTo

It was made with `link.write`. It has First reach's trees, home and top bough, a tamarind's sun ring at 211 right and 196 down, and a stock of one twig. Its answer is that twig on the top bough, turned by -2°.

- **Right:** a notice, and no new grove. Aiming goes in notches of 5°, so this couldn't have been shared, and README.md says that such a link is refused. Rule 4 says that any grove that opens from a link can be won with a star.
- **Seen:** it opens with no notice and "Target: 1", Show the answer wins it, and Share is offered. All 50 ways to place the twig, which are 25 notches on each of two buds, leave "no perch in the ring".

**2. Damage to a name in the save loses stars or canopies with no notice.** Win the first of the nine with a star. In the stored `chameleon-progress`, change `"fewest_tiles"` to `"fewest_tilex"`, and reload.

- **Right:** a notice. README.md says that one names each grove that lost a move or its record, or says that the save couldn't be read.
- **Seen:** First reach is "unsolved", and there's no notice. Changing `"played"` to `"plaxed"` empties its canopy just as quietly. So does one wrong letter in `"First reach"` under `"played"`, and the same under `"fewest_tiles"` takes the star.

### For the owner to decide

Each of these was seen. They look deliberate or are already known, but could hurt someone.

1. **Another tab can wipe unsaved work, and nothing says so.** Open a copy of First reach in two tabs, and fill the storage. Win it in one, and set the twigs to 1 in the other. The first loses its twigs, star and Share, though the ticket says that changing the stock never removes anything on the trees. Likewise, an unsaved new bough and its win are gone, with no Undo, once there's room and the other tab makes one move. The only notice is the earlier one about saving.
2. **The warning about full storage may come only once.** In one of the nine, dismiss it and go on to win. The page awards a star that it couldn't save, with no new warning. A grove that's then made and won in that tab has none at its win either, and is gone after a reload.
3. **A later win can shut off Undo of edits for good.** Win a copy of First reach, set the twigs to 2, move the fig to 411 mm, and set the twigs to 5. Win that with three twigs. Undo the edit is now refused, even after Start over, so the first design's win can't be brought back unless the new one is won with two. This is a cost of README.md's open question.
4. **Tightening the stock can stop the play's Undo.** Win that copy, add a third twig, prune it, and set the twigs to 2. Undo answers "That needs a stock of at least 3 twigs", where the ticket says that Undo and Redo go on working.
5. **On a phone on its side, a refused stock's reason is easy to miss.** At 800 by 390 and 568 by 320 it's below the fold of "Name and stock", and the number just goes back. The status line has it too, but that's dimmed behind the dialog.
