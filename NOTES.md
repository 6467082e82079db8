# Notes

## Open questions
- The spec answers a lucky guess "with another coin that fits the whole record". If only the accused coin is still suspected, and it could be heavy or light, there is no other coin. The accusation still fails, and the answer is the same coin with the opposite fault. The opponent can't always avoid this: with five coins, a against b, c and d in turn must each come out level, which leaves only e. Is that answer right, or should naming the coin be enough there?
- Starting a puzzle from the menu abandons the game in progress without asking, so Esc and then Enter loses it. Should it ask first?

## Rules that must always hold
1. The scale never lies: some false coin always explains every result so far.
2. The scale never goes easy on me: if any honest result would spoil my sure win, I get such a result.
3. I win exactly when the coin and fault that I name are the only explanation left.
4. When I lose, I'm shown an explanation that fits the whole record, with another coin whenever one fits.
5. Every puzzle can be won in the weighings allowed, and I never get more than those.
6. The replay tells the truth about who was still suspected, and about where my sure win slipped away.

## Other rules
- The "hardest puzzle" is the result that leaves the most explanations. Tied results are equally likely.
- Each puzzle allows the fewest weighings that make a win certain. All seven are open from the start.
- A weighing with uneven or empty pans is refused, and costs nothing.
- There's one accusation in a game, and it can be made at any time. After the last weighing, the game asks for it.
- Marks are the player's own notes, and have no say in the verdict. A hint overwrites them, and says so if the win is gone. Backspace brings them back, but the hint still counts as used.
- The menu shows ★ for a puzzle that was won unaided, and ☆ for one won only with hints. Nothing is saved between runs.
- In the menu, Esc goes back to the game in progress, and starting a puzzle abandons it.
- The window has to be at least 60 by 22, or 77 by 22 for 39 coins. A smaller one says so, and the game waits.
- Quitting exits with 0, Ctrl-C with 130, and having no terminal with 1.
