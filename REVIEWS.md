# Reviews

## 2027-01-06, after "Give me one more coin" (591bbf1)
No bug found. Everything below was tried on the built program, in a pseudo-terminal.

- About 5,300 random games were read off the screen and compared with a separately written model. They covered every count of coins that can be played, in windows from the smallest allowed to 200 by 60, resized between games. The model checked results, ties, marks, hints, verdicts, the replay and its advice, stars, and when `+` and `/` are offered. About 1,400 of the games were practice, including practice of practice, and about 1,500 were started by `+`.
- By hand: the six-coin purse through its verdict, replay, practice and `o`; 27 and 28 coins in their narrowest windows; `+` twice, in practice and at a limit; keys typed while the window is too narrow; and the menu from a replay and from practice.
- Odd input: pasted text, non-ASCII and invalid bytes, the keypad's Enter, 24,000 random keys, windows from 0 by 0 to 1000 by 300, SIGTERM, and no terminal. Nothing crashed or was slow.

### For the owner to decide
These all follow NOTES.md or README.md, but could cost a player something.

1. **`+` does nothing on three of the seven puzzles, and the screen doesn't say why.** `1`, `!a+`, Enter, `+` stays at the verdict, and it's the same after 12 or 39 coins. The ticket offers `+` after any real game, but one more coin couldn't be won there. This is the open question in NOTES.md.
2. **`q` in the menu ends a game that's under way without asking.** `7`, `abc def`, Enter, Esc, `q` exits, and the stars go too, since nothing is saved. Starting a puzzle there does ask. With 17 coins or more, `q` is also a coin, so a stray Esc while loading the pans can lead to this.
3. **`+` gives up the finished game even when the next one doesn't fit.** At 60 by 22, `6`, `a b`, Enter, `!c+`, Enter, `+` asks for 61 columns. A player who can't widen the window has no way back to that verdict, its replay or its practice.
4. **The menu doesn't ask before it drops practice that has no weighing yet.** `2`, `!a+`, Enter, `p`, Esc, Enter starts a new game at once, and forgets the real game that `o` would have brought back.

## 2027-01-06, a second look at the same code (4435f37)
No bug found. This review looked at the middle of a game, and at the terminal around it, using the built program in a pseudo-terminal and briefly in tmux.

- 360 random games, real and practice, with and without added coins, were compared with a separately written model after each of about 44,000 keys. It checked the pans, the marks, the results and what letters do, through Backspace, hints, refusals, `/`, and accusations that were changed or canceled.
- Those games were interrupted about 2,700 times: by a resize, by keys typed in a window that was too small, by the menu, or by declining its question. Each came back as it was.
- Ctrl-Z and `fg`: twice, during a swing, after `bg`, and with a resize while stopped. The game was kept, and the shell got its terminal back. SIGHUP, SIGINT, SIGQUIT and closing the terminal each end the program promptly.
- A pipe on either side, or into itself, is refused with a message. It runs with NO_COLOR, no TERM and the C locale.
- About 30 function keys, control keys, mouse reports and terminal replies changed nothing, and didn't swallow the next key. CR LF counts as one Enter.
- The first three-way tie of 900 separate runs went 306, 293 and 301. An idle game uses no CPU, and after 10,000 letters with no weighing, a key takes under 2 ms.

### For the owner to decide
The four points above are still open. None of these breaks a stated rule.

1. **Alt with a key counts as Esc and then that key, so one stroke can lose work.** `7`, `abc def`, Enter, Alt-q exits without asking. `4`, `+abc abcd efgh`, Alt-Enter starts the puzzle again, and the marks and pans are gone. This is a shorter way to point 2 above.
2. **A hint switches to the left pan without saying so.** After `4`, `abcd efgh`, Enter, `ab c`, letters load the right pan. `?` then sets the marks and keeps the pans, but `d` goes on the left, for 3 against 1.
3. **In a narrow record, only color says which pan a level weighing's coins were on.** At 80 by 24 with NO_COLOR, `6`, `abc def`, Enter records `= = = = = =`. It's the same for the classic dozen at 60 columns. No deduction needs the pans there.
4. **`n` after The royal mint starts Pocket change.** `7`, `!a+`, Enter, `n` shows it. The key row says "next puzzle", and neither README.md nor NOTES.md says that the list wraps around.
5. **A new game can open with its empty balance swinging.** `4`, `ab cd`, Enter, `!e+`, Enter, Enter, Space and at once `r` carries the replay's swing into the new game. It's level within about a second.

The ticket "Five keys that catch me out" has since settled all nine of these points.
