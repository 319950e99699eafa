# Notes

## Rules that must always hold
1. The gap I'm shown, overall, in each room and in the burnt rooms together, is exactly the combined effect of the planted mistakes.
2. I can settle every case within the allowed recounts, without luck, whichever explanation is the true one.
3. A hint never dismisses a chest that could still explain the difference, whether by the clerk's mistake or by my own correction.
4. A recount tells me the truth, and I get just as many as the dragon allows. Being reminded of what one found never costs a star, and tells me nothing new.
5. I win when the list I show him is right in every entry, and only then. I can't lose by showing a list that a recount has already disproved.
6. Every amount that counts in a room's sum is on the board, during a case and after it.
7. My list never has a correction that a recount has disproved.
8. Enter carries out the line that I typed, or refuses it at no cost.
9. Straight after a correction, `u` leaves the list just as it was before it. `u` changes one chest at most, and never costs a star or a recount.
10. A case's best stars never fall, and luck never earns more than one.
11. However I stop or leave a case, I come back to it as it stood. No recount, hint or try is ever given back, and damage to the book never gives back a move that I've seen.
12. A save never overwrites a book that was changed beforehand.
13. A case that's read from a book keeps every rule in this list, or the book is refused.

## Other rules
These are the rules that neither SPEC.md nor README.md gives.

### Cases and hints
- A swap never puts a zero in front. A zero that trades places with its neighbor counts as swapped digits.
- A chest can "still explain the difference" if it's wrong in some explanation, so a tally can clear an entry that fits the overall gap. Hints don't rely on the entries' sizes, or on mistakes never cancelling, since I'm not told those.
- After any reminder, hints first ask me to restore a chest that the clerk must have had right. Then they dismiss the innocent chests of one room that's off, then name a safe recount, and then a mistake.
- Only recounts rule explanations out, so hints and corrections never make a win less lucky. A lucky win of the seventh case gets the dragon's words on guessing, in place of his farewell.

### Moves
- A typed line begins with a digit. Other keys on an empty line are ignored, and so is a paste at any time. After that, every printable key but `s`, `u`, `h`, `g`, `b`, `?` and `q` goes in as it was typed, up to 12 characters. Spaces around `=` or after the amount are harmless. A line is refused, whichever chest it names, if it has a stray character, a second `=`, a third number or a number of five or more digits, or if anything but a space didn't fit. The preview says so, and Enter clears it while the dragon says how to type one. Backspace on a full line takes out the twelfth character, along with all that didn't fit.
- A recount never types the true value for me, and the dragon says when it has struck out my correction.
- A chest takes an amount from 1 to 9990, which is the most that an entry could stand for. When a recounted chest refuses an amount of up to four digits, even 0, both the preview and the dragon say what it holds. If the list has it right, the preview says so, both before and after `=` is typed.
- `u` works only on the page of an open case, with no question showing. Each case has its own corrections to take back, with no limit on them or on a book's size. One that a recount has struck out still takes its turn, even if that changes no amount. The dragon names the chest and its amount, gives the reason if a recount disproved the earlier one, and says whether the list balances. Or he says that there's nothing to take back.
- While the list balances but has a mistake that a recount has exposed, the dragon gives the reminder that `h` would in place of inviting `s`, after a correction, `u` or `s`. An older book's last words come back unchanged, even if they're such an invitation, and `s` there gives the free reminder.
- With a line typed, `s` has the dragon say to press Enter or Esc first. Alt and a key is read as Esc and that key.
- Giving up and quitting ask first, on the book's page too. Ctrl-C doesn't ask, and nor does `q` in a window that's too small, where no other key does anything.

### After a case
- A case that's lost shows its answer, and a wrong correction stays beside its entry, as in "630 → 360 ✗". With four rooms, a four-digit amount has no space before its ✗, so that both fit.
- On the book's page, the open case that I'm on counts as a waiting list, and its number goes back to it with my typed line. A case that's over doesn't wait: its number deals a new list, and once I leave it, only its verdict and stars are kept. A locked case is refused there.

### The book's file
- A book is damaged if it's empty, cut short, added to or changed, and one that's refused is left as it is. But one with additions that look like a cut-off save may open, with its game whole, and they're then dropped.
- A save that's cut off by a kill, a power cut, or a disk that breaks or fills up late in it isn't damage. The game comes back from just before or just after that move, whose result I hadn't seen. A start finishes such a save before it shows anything, and ends with "can't be saved" if it can't.
- A book is in use under any of its names, links included. Removing it, replacing it or changing any byte during play makes the next save fail, but reading or touching it doesn't.
- With no terminal for the keys or for the screen, no book is changed. One that exists is still checked, and its own trouble is reported first.
- With `--case` or `--seed`, anything that's at the book's name is refused with exit code 2, even if it's damaged or in use. The book's folder is never made for me.
