# Notes

## Open questions
None.

## Rules that must always hold
1. The scale never lies: some false coin always explains every result so far.
2. The scale never goes easy on me: if any honest result would spoil my sure win, I get such a result.
3. I win exactly when the coin and fault that I name are the only explanation left.
4. When I lose, I'm shown an explanation that fits the whole record, with another coin whenever one fits.
5. Every puzzle, even with added coins, can be won in the weighings allowed, and I never get more than those.
6. The replay tells the truth about who was still suspected, and about where my sure win slipped away.
7. Apart from Ctrl-C, no key in the menu ends or replaces a game that's under way until I've answered `y`.
8. When the screen tells me what a key will do, the key does that.
9. Every practice game starts as a sure win, from a position that I really reached, with no more weighings than I had there.
10. Every result in a practice game, even after `/`, is one that the scale could have given in a real game.
11. Nothing that I do in practice changes my stars or the real game that it came from.
12. A game with added coins never earns or changes a star.
13. Retry, practice and the replay always have just the coins of the game that they came from.
14. While I play, no key changes what letters do unless the screen then says what they do.
15. An empty balance is always level and still.

## Other rules
- The "hardest puzzle" is the result that leaves the most explanations. Tied results are equally likely.
- Each puzzle allows the fewest weighings that make a win certain. All seven are open from the start.
- A weighing with uneven or empty pans is refused, and costs nothing. A refusal ends any marking as Space does, keeps the marks and pans, and says what letters now do. With no weighings left, it asks for the accusation.
- There's one accusation in a game, and it can be made at any time. After the last weighing, the game asks for it.
- If only the accused coin is still suspected, and it could be heavy or light, the accusation fails, and is answered with the same coin's other fault.
- Marks are the player's own notes, and have no say in the verdict. A hint overwrites them, and says so if the win is gone. Backspace brings them back, but the hint still counts as used.
- A hint that only puts my marks right, or says that the win is gone, leaves me on the pan that I'm loading. With one explanation or no weighing left, a hint asks for the accusation, and otherwise it goes to the left pan. Every hint says what letters now do, and so does a Backspace that brings back the accusation that a hint dropped.
- The menu shows ★ for a puzzle that was won unaided, and ☆ for one won only with hints. Nothing is saved between runs.
- In the menu, Esc goes back to the current game. Alt with a key counts as Esc and then that key.
- With a game under way, `q` in the menu asks whether to quit, names the game, and says if it's practice. `y` quits, Ctrl-C quits at once, and Esc or any other letter, even `q` or `Y`, leaves the menu as it was. Other keys do nothing. With no game under way, and at a verdict or in a replay, `q` quits at once.
- A game is under way when it has no verdict, and is practice or has a weighing, a coin on a pan, a mark other than ±, or added coins. Starting a puzzle from the menu then first asks whether to abandon that game, names it, and says if it's practice. `y` starts the puzzle, `n` or Esc leaves the menu as it was, Ctrl-C quits, and other keys do nothing.
- After a verdict, `p` practices from the latest step, up to the one shown, that had a sure win and a weighing left. My marks are those that I had at my next weighing or accusation from there.
- A practice game starts with nothing loaded. Until I load a coin, the balance shows the last carried weighing at rest, as it does between the weighings of a real game.
- Before a practice game's verdict, `/` goes round the results that tied for hardest in the latest weighing: left pan sank, level, right pan sank. It brings back the marks that I weighed with, and Backspace doesn't undo it.
- After a practice game's verdict, `o` brings back the real game, at its verdict. Starting a real game, by `r`, `n` or the menu, forgets that one.
- After practice of a game with added coins, `r` starts a real game with those coins. A win in that practice gives practice as its reason for earning no star.
- After a real game of 3, 12 or 39 coins, `+` starts no game, and says that no method is sure to win with one more, giving that count of coins and the weighings. That takes the place of the verdict's or the replay's message until I press another key that does something, and that key does its usual job.
- The key rows leave out a key that would do nothing or be refused, so "Enter weigh" shows only with even, loaded pans. The menu says "Enter play" and "q quit" even when it will ask first.
- The window has to be at least 60 by 22, and wider for more than 26 coins: from 61 columns for 27, to 77 for 39. A smaller one says so, and the game waits. The menu leaves out its balance when there's no room for it.
- Quitting exits with 0, Ctrl-C with 130, and having no terminal with 1.
