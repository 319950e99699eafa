# Notes

## Open questions
- **What can "still explain the difference"?** Here a chest can if it's wrong in some hoard that fits all that the player has been told: the total, the room tallies, the number of mistakes and the recounts. So a hint may dismiss an entry that fits the overall gap alone, if a tally rules it out.
- **What is a doubled entry?** Here it's a line that shows twice what its chest holds, and not a line that appears twice, so that every line has a true value to type.
- **What is a misplaced zero?** Here it's one zero too many or too few at the end of an entry. A zero that trades places with its neighbor counts as swapped digits.
- **Is the list always off by 270?** Here only in the first case.

## Rules that must always hold
1. The gap I'm shown, overall and in each room, is exactly the combined effect of the planted mistakes.
2. I can settle every case within the allowed recounts, without luck, whichever explanation is the true one.
3. A hint never dismisses a chest that could still explain the difference.
4. A recount tells me the truth, and I get just as many as the dragon allows.
5. I win when the list I show him is right in every entry, and only then.
