# Notes

## Open questions
None.

## Rules that must always hold
1. The scale never lies: some false coin always explains every result so far.
2. The scale never goes easy on me: if any honest result would spoil my sure win, I get such a result.
3. I win exactly when the coin and fault that I name are the only explanation left.
4. When I lose, I'm shown an explanation that fits the whole record, with another coin whenever one fits.
5. Every puzzle can be won in the weighings allowed, and I never get more than those.
6. The replay tells the truth about who was still suspected, and about where my sure win slipped away.
7. No key in the menu replaces a game that's under way until I've answered `y`.
8. When the screen tells me what a key will do, the key does that.

## Other rules
- The "hardest puzzle" is the result that leaves the most explanations. Tied results are equally likely.
- Each puzzle allows the fewest weighings that make a win certain. All seven are open from the start.
- A weighing with uneven or empty pans is refused, and costs nothing. A refusal ends any marking as Space does, keeps the marks and pans, and says what letters now do. With no weighings left, it asks for the accusation.
- There's one accusation in a game, and it can be made at any time. After the last weighing, the game asks for it.
- If only the accused coin is still suspected, and it could be heavy or light, the accusation fails, and is answered with the same coin's other fault.
- Marks are the player's own notes, and have no say in the verdict. A hint overwrites them, and says so if the win is gone. Backspace brings them back, but the hint still counts as used.
- The menu shows ★ for a puzzle that was won unaided, and ☆ for one won only with hints. Nothing is saved between runs.
- In the menu, Esc goes back to the current game, and `q` quits at once.
- A game is under way when it has a weighing and no verdict. Starting a puzzle from the menu then first asks whether to abandon that game, and names it. `y` starts the puzzle, `n` or Esc leaves the menu as it was, Ctrl-C quits, and other keys do nothing.
- The key rows leave out a key that would do nothing or be refused, so "Enter weigh" shows only with even, loaded pans. The menu says "Enter play" even when it will ask first.
- The window has to be at least 60 by 22, or 77 by 22 for 39 coins. A smaller one says so, and the game waits. The menu leaves out its balance when there's no room for it.
- Quitting exits with 0, Ctrl-C with 130, and having no terminal with 1.
