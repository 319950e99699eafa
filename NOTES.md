# Notes

## Rules that must always hold
1. The gap I'm shown, overall, in each room and in the burnt rooms together, is exactly the combined effect of the planted mistakes.
2. I can settle every case within the allowed recounts, without luck, whichever explanation is the true one.
3. A hint never dismisses a chest that could still explain the difference, whether by the clerk's mistake or by my own correction.
4. A recount tells me the truth, and I get just as many as the dragon allows.
5. I win when the list I show him is right in every entry, and only then.
6. Every amount that counts in a room's sum is on the board, during a case and after it.
7. My list never has a correction that a recount has disproved.
8. Being reminded of what a recount found never costs a star, and tells me nothing new.
9. However I stop or leave a case, I come back to it as it stood. No recount, hint or try is ever given back.
10. A case's best stars never fall, and luck never earns more than one.
11. A case that's read from a book keeps every rule in this list, or the book is refused.
12. Straight after a correction, `u` leaves the list just as it was before it.
13. `u` changes one chest at most, and never costs a star or a recount.
14. A save never overwrites a book that was changed beforehand, and damage never gives back a move that I've seen.
15. I can't lose by showing a list that a recount has already disproved.
16. Enter carries out the line that I typed, or refuses it at no cost.

## Other rules
- A chest can "still explain the difference" if it's wrong in some hoard that fits all that the player has been told: the total, the room tallies, the number of mistakes and the recounts. So a hint may dismiss an entry that fits the overall gap alone, if a tally rules it out.
- Only neighboring digits swap, so 712 can't stand for 217.
- A doubled entry shows twice what its chest holds. It isn't a line that appears twice.
- A zero is added or lost only at the end of an entry. A zero that trades places with its neighbor counts as swapped digits.
- Only the first case is always 270 over.
- The player is told how many mistakes there are, and no entry has more than one.
- Entries have two or three digits, and no two in a case are equal. A swap never puts a zero in front.
- No planted mistake cancels another, and a list is never off by 0. Hints don't rely on this or on the entries' sizes, since the player isn't told.
- Every case opens with at least two explanations. They all agree on how many mistakes are behind each gap, since a briefing may tell the player that.
- Recounting a chest again is free. A recount withdraws a correction that it disproves, so the chest goes back to the clerk's entry, and the dragon says so. It never types the true value for the player.
- A recounted chest takes only its true contents, or the clerk's entry. Any other amount of up to four digits, even 0, is refused at no cost, and both the preview and the dragon say what the chest holds.
- Any other chest can be corrected to any amount from 1 to 9990, which is the most that an entry could stand for. The sums and gaps on the screen follow the corrections.
- In an open case, `u` takes back the corrections one at a time, latest first, with no redo. Restoring a chest counts as one. A line that's refused or changes nothing doesn't, and nor does a recount or a hint.
- After `u`, the dragon names the chest and its amount and says whether the list balances, or says that there's nothing to take back. The typed line stays. `u` does nothing once the case is over, during a question, or on another page.
- Each case has its own corrections to take back, which wait with it and are kept in the book. A new deal has none, and nor has a case from a book that was saved before there was a `u`.
- Where a recount has disproved the earlier amount, `u` gives the clerk's entry, and the dragon says why.
- A correction that a recount has struck out still takes its turn at `u`, even if that changes no amount. So a recount never changes which chest the next `u` is about.
- There's no limit on the corrections that can be taken back, and so none on a book's size.
- While a line is typed but not entered, `s` doesn't show the list. The line stays, and the dragon says to press Enter or Esc first.
- The dragon won't look at a list that doesn't balance, and that costs nothing.
- While the list balances but a recount has exposed a mistake that isn't put right, he never invites `s`. After a correction or `u`, he says what changed and that it balances, and then gives the reminder that `h` would. `s` gives that reminder too, at no cost. Any other wrong list that balances loses the case.
- An older book's last words come back unchanged, even if they invite `s` on a list that a recount has disproved. `s` there gives the free reminder.
- Once a case is over, a wrong correction stays beside its entry, as in "630 → 360 ✗". With four rooms, a four-digit amount has no space before its ✗, so that both fit.
- A case that's lost or given up shows its answer, and its level is dealt again with new numbers.
- While a recount has exposed a mistake that isn't put right, `h` only reminds the player of it: the chest, what it holds and what to type. With several, it takes the lowest number. A reminder clears no chest, and isn't counted as a hint.
- Otherwise, hints first ask for a corrected chest back, if the clerk must have had it right. Then they clear the innocent chests of one room that's off, then name a safe recount, and then a mistake. If no recount is sure to be enough, a hint says so, and lists every chest that could be wrong. Hearing a hint again is free.
- In cases 6 and 7, typing a chest's number shows, for free, what its entry could stand for.
- A line begins with a digit, and other keys on an empty line are ignored. So is a paste, at any time.
- Once a line has begun, every printable key but `s`, `u`, `h`, `g`, `b`, `?` and `q` shows in it as it was typed, and Backspace takes it out.
- A line with a stray character, a second `=`, a third number, or a number of five or more digits is refused at no cost, whichever chest it names. The preview says so. Enter clears it, and the dragon says how to type one. Spaces around `=` or after the amount are harmless.
- The line stops growing at 12 characters. If anything but a space is typed beyond that, it's refused too. Backspace then takes out the twelfth character, along with all that didn't fit.
- Alt and a key is read as Esc and that key.
- Giving up and quitting ask first, but Ctrl-C doesn't, and nor does q in a window that's too small.
- The preview of a recounted chest that the list has right says so, both before and after `=` is typed.
- Only recounts rule explanations out, so hints and corrections never make a win less lucky. A lucky win of the seventh case gets the dragon's words on guessing, in place of his farewell.
- On the book's page, the open case that I'm on counts as a waiting list. Its number goes back to it, with my typed line. If that case is over, its number deals a new list. Going to any other case drops the typed line.
- A case that's over doesn't wait: once I leave it, only its verdict and stars are kept.
- A locked case is refused on the book's page, and the dragon's last words stay. `q` there asks whether to quit.
- A book is damaged if it's empty, cut short, added to or changed. But one with additions that look like a cut-off save may open, with its game whole, and they're then dropped. A save that was cut off by a kill or a power cut isn't damage: the game comes back from just before or just after that move, whose result I hadn't seen. So it does if the disk itself breaks partway through a save, or fills up late in one.
- Once I've seen a move's result, even at a restart, a book that's then changed or cut short is refused as damaged, or opens with that move. So a start finishes a cut-off save before it shows anything, and ends with "can't be saved" if it can't. A refused book is left as it is.
- A book is in use under any of its names, links included. If it's removed, replaced or changed in any byte during play, the next save fails, with its move unseen and the file left as it is. Reading or touching it stops nothing.
- With no terminal for the keys or for the screen, no book is made or changed. One that exists is still checked, and its own trouble is reported first.
- With `--case` or `--seed`, anything that's at the book's name is refused with exit 2, even if it's damaged or in use. The book's folder is never made for me.
