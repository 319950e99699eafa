# Reviews

## 2027-01-07, at 412a6d2
Two bugs, both in how the book's file is treated. None was found in the deals, hints, stars or `u`.

### Bugs
**1. A book that's copied over the one in play is overwritten without warning.**
- Input, where neither A nor B exists:
  1. `--book A --seed 3`, `1` Enter, `1=270` Enter, `s`, `q`, `y`. A now has three stars.
  2. Start `--book B --seed 3`. While it runs, `cp A B`, as you would to restore a backup.
  3. In that game, `2=360` Enter, `q`, `y`. Then start `--book B`.
- Right answer: the correction ends the game with "can't be saved" and exit 1, and B keeps its three stars. NOTES.md says of a book, "If it's removed or replaced during play, the next save fails." That is what happens if B is replaced by `mv`.
- What it did: it took the correction, said nothing and exited with 0. B reopened with no stars and no wins, so the copied book is lost unless A was kept.

**2. A book that's been added to still opens, if that makes it 8,192 bytes long.** This is minor, and nothing was lost.
- Input: with A as above, `truncate -s 8192 A`, or pad it to that size with the letter x. Then `--book A`.
- Right answer: "is damaged" and exit 1, as at 8,191 bytes. NOTES.md says, "A book is damaged if it's empty, cut short, added to or changed." Zeros could be a save that was cut off, which NOTES.md allows, but no save writes the x's.
- What it did: it opened the game as usual, with either padding.

### For the owner to decide
- **`u` can replace a right amount with the clerk's wrong one.** This is the open question in NOTES.md. With `--seed 3`, `1=54`, `1=270`, a recount of chest 1 and `u` show "540 is 270!", where the ticket asks for 54. A second `u` says "Chest 1 is back to 540", and changes no amount.
- **The dragon invites a list that his own recount has disproved.** With `--seed 3`, after `3=30`, `1=54`, a recount of chest 1 and `u`, he says "It all balances now, but is it true? Press s to show me", while the board shows "540 is 270!". `s` then loses the case. Should he warn of it?
- **The build from before `u` calls a book that this one has saved "damaged".** A player who goes back to it might delete a good book.
- **A book can be used to cheat.** Giving up in a copy shows the answer to the original's open case. A book that's edited and given a new checksum can make `u` bring back an amount that was never typed, or change another chest. README.md says that forgery isn't caught.
- **A start with no terminal still makes the book.** `--book B --seed 3` then exits with 1 but leaves B, which rules out the same command on a second try.

### What was tried
All of it was on the built program, through a pseudo-terminal.
- 10,800 random moves over 1,148 deals from the seven levels, checked against a separate brute-force model that read only the screen: entries, sums, gaps, every kind of hint, stars, and that each deal can be settled. They included 700 corrections taken back, changes of case, and 750 restarts after SIGKILL, SIGTERM or SIGHUP. Nothing differed.
- The ticket's first five cases, `u` during questions and on other pages, and a book from the previous build with a waiting case and a loss.
- 3,000 corrections, then taken back across 200 kills, some in the middle of a save. The book always reopened, and ended at the clerk's list.
- Books that were cut short, emptied, doubled, removed, replaced, or in use under a hard or symbolic link. A pipe, a folder, a device, a dangling link and odd names as the book, a missing home folder, and a save that hit a file size limit.
- Each of the 435 bytes of one book's contents changed, with a matching checksum. None caused a panic.
- Pastes, stray and non-ASCII keys, bursts of keys, windows from 1×1 to 1000×300, the extreme seeds, and 1,500 deals of case 7, at about 2 ms each.

Power cuts and a full disk weren't tried.
