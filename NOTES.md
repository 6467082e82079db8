# Notes

## Open questions
None.

## Rules that must always hold
1. The scale never lies: some false coin always explains every result so far.
2. The scale never goes easy on me: if any honest result would spoil my sure win, I get such a result.
3. I win exactly when the coin and fault that I name are the only explanation left.
4. When I lose, I'm shown an explanation that fits the whole record, with another coin whenever one fits.
5. Every puzzle, even with added coins, can be won in the weighings allowed, and I never get more than those.
6. The replay tells the truth about who was still suspected, and about where my sure win slipped away.
7. Apart from Ctrl-C, no key in the menu ends or replaces a game that's under way until I've answered `y`.
8. When the screen tells me what a key will do, the key does that.
9. Every practice game starts as a sure win, from a position that I really reached, with no more weighings than I had there.
10. Every result in a practice game, even after `/`, is one that the scale could have given in a real game.
11. Nothing that I do in practice changes my stars or the real game that it came from.
12. A game with added coins never earns or changes a star.
13. Retry, practice and the replay always have just the coins of the game that they came from.
14. While I play, no key changes what letters do unless the screen then says what they do.
15. An empty balance is always level and still.

## Other rules
**Playing**
- Each puzzle allows the fewest weighings that make a win certain. All seven are open from the start.
- A refused weighing keeps my pans and marks, ends any marking, and says what letters now do. With no weighings left, it asks for the accusation.
- If only the accused coin is still suspected, and it could be heavy or light, the accusation is answered with that coin's other fault.
- Backspace brings back the marks that a hint overwrote, but the hint still counts as used.
- With one explanation or no weighing left, a hint asks for the accusation. Otherwise, one that only puts my marks right, or says that the win is gone, leaves me on the pan that I'm loading, and any other goes to the left pan.
- Every hint says what letters now do, and so does a Backspace that brings back the accusation that a hint dropped.

**The menu**
- It shows my best win at each puzzle, and Esc goes back to the current game.
- A game is *under way* when it has no verdict, and is practice or has a weighing, a coin on a pan, a mark other than ±, or added coins.
- The menu asks before it quits or replaces a game just when that game is under way. The question names the game, and says if it's practice. `y` agrees, and `n` or Esc leaves the menu as it was. Any other letter, even `q` or `Y`, also declines to quit. Other keys do nothing, apart from Ctrl-C.

**Practice and added coins**
- For `p`, the verdict counts as the last step, and the key row names the weighing that I'd make next.
- Practice starts with nothing loaded, the last carried weighing at rest on the balance, and the marks that I had at my next weighing or accusation from that step.
- `/` goes round the tied results in this order: left pan sank, level, right pan sank. It brings back the marks that I weighed with, and drops whatever I've loaded or begun to accuse since. Backspace doesn't undo it.
- Starting a real game, by `r`, `n` or the menu, forgets the one that `o` would have brought back.
- `n` and the menu start a puzzle with its listed coins.
- A win in practice with added coins gives practice as its reason for earning no star.
- After a practice game, `+` does nothing.
- When `+` refuses a coin, it gives the count of coins and the weighings that no method is sure to win with. That takes the place of the verdict's or the replay's message until I press another key that does something, and that key does its usual job.

**The terminal**
- The key rows leave out a key that would do nothing or be refused, so "Enter weigh" shows only with even, loaded pans. The menu says "Enter play" and "q quit" even when it will ask first.
- Alt with a key counts as Esc and then that key.
- The window has to be at least 60 by 22, and wider for more than 26 coins: from 61 columns for 27, to 77 for 39. A smaller one says so, and the game waits. The menu leaves out its balance when there's no room for it.
- Quitting exits with 0, Ctrl-C with 130, and having no terminal with 1.
