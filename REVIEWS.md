# Reviews

## 2027-01-07, at 412a6d2
Two bugs, both in how the book's file is treated. None was found in the deals, hints, stars or `u`.

### Bugs
**1. A book that's copied over the one in play is overwritten without warning.**
- Input, where neither A nor B exists:
  1. `--book A --seed 3`, `1` Enter, `1=270` Enter, `s`, `q`, `y`. A now has three stars.
  2. Start `--book B --seed 3`. While it runs, `cp A B`, as you would to restore a backup.
  3. In that game, `2=360` Enter, `q`, `y`. Then start `--book B`.
- Right answer: the correction ends the game with "can't be saved" and exit 1, and B keeps its three stars. NOTES.md says of a book, "If it's removed or replaced during play, the next save fails." That is what happens if B is replaced by `mv`.
- What it did: it took the correction, said nothing and exited with 0. B reopened with no stars and no wins, so the copied book is lost unless A was kept.

**2. A book that's been added to still opens, if that makes it 8,192 bytes long.** This is minor, and nothing was lost.
- Input: with A as above, `truncate -s 8192 A`, or pad it to that size with the letter x. Then `--book A`.
- Right answer: "is damaged" and exit 1, as at 8,191 bytes. NOTES.md says, "A book is damaged if it's empty, cut short, added to or changed." Zeros could be a save that was cut off, which NOTES.md allows, but no save writes the x's.
- What it did: it opened the game as usual, with either padding.

### For the owner to decide
- **`u` can replace a right amount with the clerk's wrong one.** This is the open question in NOTES.md. With `--seed 3`, `1=54`, `1=270`, a recount of chest 1 and `u` show "540 is 270!", where the ticket asks for 54. A second `u` says "Chest 1 is back to 540", and changes no amount.
- **The dragon invites a list that his own recount has disproved.** With `--seed 3`, after `3=30`, `1=54`, a recount of chest 1 and `u`, he says "It all balances now, but is it true? Press s to show me", while the board shows "540 is 270!". `s` then loses the case. Should he warn of it?
- **The build from before `u` calls a book that this one has saved "damaged".** A player who goes back to it might delete a good book.
- **A book can be used to cheat.** Giving up in a copy shows the answer to the original's open case. A book that's edited and given a new checksum can make `u` bring back an amount that was never typed, or change another chest. README.md says that forgery isn't caught.
- **A start with no terminal still makes the book.** `--book B --seed 3` then exits with 1 but leaves B, which rules out the same command on a second try.

### What was tried
All of it was on the built program, through a pseudo-terminal.
- 10,800 random moves over 1,148 deals from the seven levels, checked against a separate brute-force model that read only the screen: entries, sums, gaps, every kind of hint, stars, and that each deal can be settled. They included 700 corrections taken back, changes of case, and 750 restarts after SIGKILL, SIGTERM or SIGHUP. Nothing differed.
- The ticket's first five cases, `u` during questions and on other pages, and a book from the previous build with a waiting case and a loss.
- 3,000 corrections, then taken back across 200 kills, some in the middle of a save. The book always reopened, and ended at the clerk's list.
- Books that were cut short, emptied, doubled, removed, replaced, or in use under a hard or symbolic link. A pipe, a folder, a device, a dangling link and odd names as the book, a missing home folder, and a save that hit a file size limit.
- Each of the 435 bytes of one book's contents changed, with a matching checksum. None caused a panic.
- Pastes, stray and non-ASCII keys, bursts of keys, windows from 1×1 to 1000×300, the extreme seeds, and 1,500 deals of case 7, at about 2 ms each.

Power cuts and a full disk weren't tried.

## 2027-01-07, a second review, at ce13b4e
One more bug, which is minor and takes two mishaps. The code hasn't changed since the review above, so its two bugs still stand.

### Bug
**3. After a save that was cut off, a changed book opens, and gives back a recount that was seen.**
- Input, where B doesn't exist:
  1. `--book B --seed 3`, `q`, `y`.
  2. Run `strace -o /dev/null -e inject=pwrite64:signal=KILL:when=2 tmp/main --book B`, and type `1` Enter. That kills the game partway through the save.
  3. `--book B` shows "540 is 270!" and 1 recount left, which is right. `q` and `y` exit with 0.
  4. Change one byte: `printf x | dd of=B bs=1 seek=4200 conv=notrunc`. Then start `--book B`.
- Right answer: "is damaged" and exit 1, or else the game as it stood in step 3. NOTES.md says that a book is damaged if it's changed, and rule 9 says that no recount is ever given back. It lets a cut-off save lose only a move "whose result I hadn't seen".
- What it did: it opened without warning, with #1 a plain 540 and 2 recounts left. Chests 2 and 3 could then both be recounted, which makes three recounts in a case that allows two.

### For the owner to decide
- **A move that "can't be saved" may be in the book after all.** With `error=ENOSPC` for `signal=KILL` in step 2, the game says that the disk is full and exits with 1, and the next start has the recount spent, and shows its result. A copy-on-write disk could fill up at that point. NOTES.md allows this only if "the disk itself breaks", and the casebook's ticket asked for the file to be left as it is.
- **A key that doesn't belong in the line is dropped, and the rest is carried out.** With `--seed 3`, `1,2` Enter spends a recount on chest 12, and `1=27 2=5` Enter corrects chest 1 to 2725. A fifth digit is dropped too, so `1=54000` Enter is taken as 5400, where `1=9999` is refused. The preview does show what Enter will do.
- **Alt-s gets past the guard on a typed line.** It's read as Esc and `s`. With `--seed 3`, `2=360` Enter, `2=` and Alt-s drop the line and lose the case.
- **When a sync fails, the player is told to "call Disk.close".** That line is the runtime's, and comes before the game's own message, which is right.

### What was tried
- Power cuts, simulated by replaying the built program's writes for 14 moves and keeping a random part of the unsynced sectors. The book grew past 4,096 bytes and shrank again. All 378 different files opened just before or just after the move, and saved again.
- A full disk, I/O errors, kills and signals, injected by strace as a book was made, opened and saved. The book always reopened with every move that had been shown. On a disk that took 2 s to sync, nothing was shown early, even at a resize or Ctrl-C.
- Four games that begin one book at once, 60 times, and 3,000 backups by `cp` during play. Just one game ever played, and every backup opened.
- A book or its folder that was renamed, relinked, emptied or added to during play. Linked, relative and non-UTF-8 home folders, closed and redirected streams, and the program piped into itself.
- Ctrl-Z with a typed line and a resize, a closed terminal, other values of TERM, and function keys, mouse reports and Alt keys. Idling wrote nothing to the book, and 30,000 keys left the game at about 20 MB.
- 20,000 deals of each level, through a caller that isn't committed. Obeying the hints won every one without luck, each was restored from its saved form after its recounts were wasted, and the slowest deal took 8 ms. Each level's longest speech from those runs fits 80×24.
- The casebook ticket's cases on luck, and the cases on reminders from the ticket before it.

No real disk was filled or switched off, and file permissions weren't tried.
