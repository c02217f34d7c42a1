# Reviews

## 2027-01-08, at d0fe47a

Two bugs were found. Both need a link or a save that the page didn't write itself. None was found in ordinary play, making or restocking.

### What was tried

All of it was on the built page, in Chromium.

- 40 random games on copies of the nine, by the keys, against a separate model written from README.md. They mixed moves, changes of stock, moving a tree, both kinds of Undo and Redo, Start over, reloads, and links opened in a fresh browser. The tray, checklist, gaps and target agreed in all 2,600 comparisons.
- Random drags and keys in the maker, all undone and redone. Odd numbers and names, shortcuts behind each dialog, and links that were repeated, escaped, or had a query or a stray last character.
- Two tabs, storage filled to its real limit, damaged saves, and three sizes of phone.
- Wild wood with its whole stock on the trees, 50 times over. That opened in about a second.

### Bugs

**1. A link can open a grove that no player can win.** Add this to the page's address:

    #grove=F8iga4NgOv4-9YNBAYPfMHBCPrZDT2RkQITxOplB5HRx-aEEXlmLrfiyXdsAGNMYxMAv34T7Rqt6TKXx_AAAAQCiBbguMUPFtVPUAf7CI7MAGNc4TxhIAADCI7MAGIIYVRhaAACiAk5zi63AEHAAwPFbGZoBQTo

It was made with `link.write`. It has First reach's trees, home and top bough, a tamarind's sun ring at 211 right and 196 down, and a stock of one twig. Its answer is that twig on the top bough, turned by -2°.

- **Right:** a notice, and no new grove. Aiming goes in notches of 5°, so this couldn't have been shared, and README.md says that such a link is refused. Rule 4 says that any grove that opens from a link can be won with a star.
- **Seen:** it opens with no notice and "Target: 1", Show the answer wins it, and Share is offered. All 50 ways to place the twig, which are 25 notches on each of two buds, leave "no perch in the ring".

**2. Damage to a name in the save loses stars or canopies with no notice.** Win the first of the nine with a star. In the stored `chameleon-progress`, change `"fewest_tiles"` to `"fewest_tilex"`, and reload.

- **Right:** a notice. README.md says that one names each grove that lost a move or its record, or says that the save couldn't be read.
- **Seen:** First reach is "unsolved", and there's no notice. Changing `"played"` to `"plaxed"` empties its canopy just as quietly. So does one wrong letter in `"First reach"` under `"played"`, and the same under `"fewest_tiles"` takes the star.

### For the owner to decide

Each of these was seen. They look deliberate or are already known, but could hurt someone.

1. **Another tab can wipe unsaved work, and nothing says so.** Open a copy of First reach in two tabs, and fill the storage. Win it in one, and set the twigs to 1 in the other. The first loses its twigs, star and Share, though the ticket says that changing the stock never removes anything on the trees. Likewise, an unsaved new bough and its win are gone, with no Undo, once there's room and the other tab makes one move. The only notice is the earlier one about saving.
2. **The warning about full storage may come only once.** In one of the nine, dismiss it and go on to win. The page awards a star that it couldn't save, with no new warning. A grove that's then made and won in that tab has none at its win either, and is gone after a reload.
3. **A later win can shut off Undo of edits for good.** Win a copy of First reach, set the twigs to 2, move the fig to 411 mm, and set the twigs to 5. Win that with three twigs. Undo the edit is now refused, even after Start over, so the first design's win can't be brought back unless the new one is won with two. This is a cost of README.md's open question.
4. **Tightening the stock can stop the play's Undo.** Win that copy, add a third twig, prune it, and set the twigs to 2. Undo answers "That needs a stock of at least 3 twigs", where the ticket says that Undo and Redo go on working.
5. **On a phone on its side, a refused stock's reason is easy to miss.** At 800 by 390 and 568 by 320 it's below the fold of "Name and stock", and the number just goes back. The status line has it too, but that's dimmed behind the dialog.

## 2027-01-08, a second look, at 8ab700b

This looked where the review above didn't. It found one small bug, in the layout, and no wrong answer, panic or lost save. The code hasn't changed since that review, so its two bugs and five questions are still open.

### What was tried

All of it was on the built page, in Chromium.

- About 8,000 random steps in two tabs, by mouse, finger and keys. Drags were interrupted by shortcuts, a second finger, a link or the other tab. No grove was changed by a reload.
- Numbers that were typed but not entered, and then left by a click, a tap, Tab or a change of grove. Names with a byte order mark, a NUL, half of a surrogate pair, or markup.
- Saves from the builds at 4eabdfe, d73b640 and dad1606, and a link from the last. All opened as before.
- 600 links with bytes changed under a correct checksum, and others with huge numbers. Storage that's blocked outright, and Back to a page whose grove another tab had won or deleted.
- The labels of 60 crowded made groves, with up to 12 crossings, in play and in the maker. They were clear at 320 by 568, and at 568 by 320, where README.md leaves that room untested. The panels were tried at 21 sizes.
- A canopy of 130 limbs, nearly all on one branch, after 4,000 moves. It opened in 1.3 seconds, and a move took half a second.

### Bugs

**1. On a small phone on its side, the top of the status line is off the screen.** At 568 by 320, copy First reach, choose "Bough 3, fig", and set its Side to right.

- **Right:** "Wood and rings can be at most 200 mm outside the outer trunks." README.md says that such an edit is refused with the reason, and names this screen as one that the game has room on.
- **Seen:** only "mm outside the outer trunks." The first 38 pixels, with the limit, are above the window, and can't be scrolled to. Ticking Leaves there loses the first line of its reason too.
- **In play too:** in the first of the nine, point Twig at the tamarind's top bough. The first 30 pixels of "This tamarind limb has 1 tip, so it's 7.0 mm thick…" are cut off.

These are also cut at 667 by 331, and fit at 640 by 360. No dialog is open, so it isn't question 5 above.

### For the owner to decide

Each of these was seen.

1. **A double click on Remove takes a whole tree.** Copy Three trees, choose "Bough 7, jacaranda", and double-click Remove. The first click removes the bough and chooses its tree, so the second removes the jacaranda, its other bough and its ring. Undo brings them back, but only until a reload.
2. **A hint that's too long is thrown away.** Type 121 characters into Hint, and press Tab. The reason shows, and the old hint replaces all that was typed, so it can't be trimmed. Nothing counts the characters beforehand. A name of 31 goes the same way.
3. **A reload can open another tab's grove, and look like lost work.** Win a copy of First reach. Make a second copy in another tab, and reload the first tab. It shows a "First reach" with no twigs, star or Share, which is the second copy. The won one is safe in My groves.
4. **Damage to an Undo can cost a whole canopy, with no notice.** Win the first of the nine, and Start over. Change the first `twig` in the stored `chameleon-progress` to `twog`, and reload. Undo is disabled, and nothing says why. README.md allows this, but Start over doesn't ask first only because Undo is kept.
5. **Some windows leave no room to play.** At 412 by 400, about half of a phone's split screen, the grove gets a strip that's 46 pixels wide, and at 360 by 330 it gets none. At 800 by 600 with the browser's font at 24 pixels, Twig and most of Send it out are off the screen, and so is My groves once the first grove is won.
