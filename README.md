# The Slippery False Coin

This is a terminal puzzle that tests your method for finding a false coin, with no help from luck. One coin is false, and it may be heavy or light, but the scale hasn't decided which. Each time you weigh, it gives the result that leaves the most *explanations*: pairs of a coin and a fault that fit every result so far. If results tie, it picks one at random. You win by leaving just one explanation, and naming it.

There are seven puzzles, from 3 coins in 2 weighings to 39 coins in 4. Build and run the game in a terminal, where 80 by 24 is enough for any of them:

    stet build
    tmp/main

## A first game
1. At the menu, press `1` for Pocket change. Its coins are a, b and c.
2. Type `a b` and press Enter to weigh a against b. The space changes pans. All three results tie here, so either pan may sink, or they may stay level.
3. Type `a c` and press Enter. Two results tie this time, and you may get either. In the record under the balance, ▼ is a coin whose pan sank, ▲ is one whose pan rose, and = is one whose pan stayed level.
4. The game now asks which coin you accuse. Type the keys for your two results, and press Enter. It says "You win!"

   | First result | Second result | Explanation | Keys |
   |-|-|-|-|
   | left pan sank | left pan sank | a is heavy | `a+` |
   | left pan sank | level | b is light | `b-` |
   | level | left pan sank | c is light | `c-` |
   | level | right pan sank | c is heavy | `c+` |
   | right pan sank | level | b is heavy | `b+` |
   | right pan sank | right pan sank | a is light | `a-` |

5. Press Enter for the replay, and → twice to step through it. It calls explanations "suspects", and shows them falling from 6 to 2 to 1. After a loss, it also shows where your win slipped away.
6. Press Esc for the menu, where the puzzle now has a ★, and `q` to quit. Nothing is saved between runs.

## The keys
The two rows at the bottom of the screen say what the keys do at that moment. These are the keys while you play:

| Key | What it does |
|-|-|
| a letter | Puts that coin on the current pan, or takes it off. After `z` come the capitals. |
| Space, ←, → | Changes pan, ends the marking or cancels the accusation. |
| Backspace | Undoes the latest letter or hint since the last weighing, or the latest part of an accusation. |
| Enter | Weighs. Uneven or empty pans are refused, and cost nothing. |
| `+`, `-` or `=`, then letters | Marks coins as maybe heavy, maybe light or genuine. Marks are your own notes, and have no say in the verdict. |
| `!`, a letter, `+` or `-`, Enter | Accuses that coin of being heavy or light. You can do this at any time, and it ends the game. |
| `?` | Gives a hint, which puts your marks right and says if the win is gone. If they're right already, it loads a winning weighing. A win with hints earns ☆ in place of ★. |
| Esc | Opens the menu, which asks before it quits or replaces a game that's under way. |
| Ctrl-C | Quits at once, on any screen. |

These are the keys at the verdict and in the replay:

| Key | What it does |
|-|-|
| `r` | Starts a real game with the same coins. |
| `n` | Starts the next puzzle, or the first one after the last. |
| `p` | Starts practice, from the latest step, up to the one shown, at which your win was sure and a weighing was left. |
| `o` | Goes back from practice to the real game's verdict. |
| `+` | After a real game, starts one with one more coin and the same weighings. It stops at 3 coins for 2 weighings, 12 for 3 and 39 for 4, since no method is sure to win with more. |
| `q` | Quits at once. |

While you practice, `/` changes the latest result to another that tied with it, and costs no weighing. Neither practice nor a game with added coins earns a star. NOTES.md has the finer rules.

## What's proved
You have a *sure win* if you can get down to one explanation in the weighings left, whichever way the scale tips. `stet prove` shows that these hold in every game, however you play:

- The scale never lies: some explanation always fits every result.
- Each result, even one that you change in practice, leaves at least as many explanations as any other would. If some result would spoil your sure win, you get one that does. With fair random numbers, tied results are equally likely.
- Every game starts as a sure win, including practice and games with added coins. You can make any weighing with even, loaded pans until your weighings run out, and none after that.
- You win exactly when you name the only explanation left. Otherwise you're answered with a different one, which has another coin whenever one fits.
- The replay works out exactly which explanations were left at each step, and where the sure win was lost. A weighing that it suggests, or that a hint loads, keeps the win sure.
- Practice starts from a position that you reached, with the weighings that you had there, and leaves the real game as it was. Neither practice nor a game with added coins changes your stars.
- Apart from Ctrl-C, the menu quits or replaces a game that's under way only if you answer `y`.

## What's only tested
The proofs cover what the game works out, and not what it draws or says. `stet test --scripts` checks the rest:

- Games are played by their keys, and what the screen shows is compared with a slow model that weighs in grams.
- Each key that the screen offers is pressed, to see that it does what the screen said.
- Other tests cover the layout, the colors, Backspace, the marks, which star a win earns, and that ties really do fall each way about as often. A script plays the largest puzzle on a real terminal.

The proofs don't rule out a panic, which would undo the key that caused it. The tests press generated keys to look for one.
