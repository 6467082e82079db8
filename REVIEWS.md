# Reviews

## 2027-01-06, after "Give me one more coin" (591bbf1)
No bug found. Everything below was tried on the built program, in a pseudo-terminal.

- About 5,300 random games were read off the screen and compared with a separately written model. They covered every count of coins that can be played, in windows from the smallest allowed to 200 by 60, resized between games. The model checked results, ties, marks, hints, verdicts, the replay and its advice, stars, and when `+` and `/` are offered. About 1,400 of the games were practice, including practice of practice, and about 1,500 were started by `+`.
- By hand: the six-coin purse through its verdict, replay, practice and `o`; 27 and 28 coins in their narrowest windows; `+` twice, in practice and at a limit; keys typed while the window is too narrow; and the menu from a replay and from practice.
- Odd input: pasted text, non-ASCII and invalid bytes, the keypad's Enter, 24,000 random keys, windows from 0 by 0 to 1000 by 300, SIGTERM, and no terminal. Nothing crashed or was slow.

### For the owner to decide
These all follow NOTES.md or README.md, but could cost a player something.

1. **`+` does nothing on three of the seven puzzles, and the screen doesn't say why.** `1`, `!a+`, Enter, `+` stays at the verdict, and it's the same after 12 or 39 coins. The ticket offers `+` after any real game, but one more coin couldn't be won there. This is the open question in NOTES.md.
2. **`q` in the menu ends a game that's under way without asking.** `7`, `abc def`, Enter, Esc, `q` exits, and the stars go too, since nothing is saved. Starting a puzzle there does ask. With 17 coins or more, `q` is also a coin, so a stray Esc while loading the pans can lead to this.
3. **`+` gives up the finished game even when the next one doesn't fit.** At 60 by 22, `6`, `a b`, Enter, `!c+`, Enter, `+` asks for 61 columns. A player who can't widen the window has no way back to that verdict, its replay or its practice.
4. **The menu doesn't ask before it drops practice that has no weighing yet.** `2`, `!a+`, Enter, `p`, Esc, Enter starts a new game at once, and forgets the real game that `o` would have brought back.
