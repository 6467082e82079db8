# The Slippery False Coin

A terminal puzzle. One coin is false, and may be heavy or light, but the scale hasn't decided which: it gives the least helpful answer that it honestly can. Corner it in the weighings allowed, name the coin and its fault, and then watch the replay. There are seven puzzles, from 3 coins in 2 weighings to 39 in 4.

    stet build
    tmp/main

It fits a terminal of 80 by 24, and grows with the window.

## Playing
Each coin is a letter. Press `4` for the classic dozen, type `abcd efgh` and press Enter, and you've weighed four against four.

| Key | What it does |
|-|-|
| a letter | Puts that coin on the current pan, or takes it off. After `z` come the capitals |
| Space, ←, → | Changes pan, or ends the marking or cancels the accusation |
| Backspace | Undoes the latest letter or hint since the last weighing, or the latest part of an accusation |
| Enter | Weighs. If the weighing is refused, that ends any marking |
| `+`, `-` or `=`, then letters | Marks coins as maybe heavy, maybe light or genuine. Space goes back to the pans |
| `!`, a letter, `+` or `-`, Enter | Accuses that coin of being heavy or light, which ends the game |
| `?` | Puts your marks right, and leaves you on the pan that you're loading. If they're right already, it loads a winning weighing. Either way, it says what letters now do |
| Esc | Opens the menu, where `q` quits. If your game is under way, quitting or starting a puzzle there asks first: `y` agrees, and `n` or Esc keeps your game. Any other letter also declines to quit |

A game is *under way* if it has no verdict, and is practice or has a weighing, a coin on a pan, a mark other than ±, or added coins. Ctrl-C always quits at once.

The two rows at the bottom of the screen say what the keys do at that moment.

In the record, ▼ is a coin whose pan sank, ▲ one whose pan rose, and = one whose pan stayed level. After the verdict, Enter starts the replay, and ← and → step through it.

## Practice
After a win or a loss, press `p` at the verdict or in the replay to play on from where you slipped. Practice starts from the latest step, up to the one shown, at which your win was sure and a weighing was left. The verdict counts as the last step, and the key row names the weighing that you'd make next: "p practice from no. 2".

You keep the weighings and results up to that step, and the marks that you had when you made your next move from it. You get only the weighings that were then left. The rules are those of a real game, but the title bar says "practice", and a win earns no star.

| Key | When | What it does |
|-|-|-|
| `/` | Before a practice game's verdict | Changes the latest result to the next that tied with it for hardest, if any did: left pan sank, level, right pan sank. It costs no weighing, and drops whatever you've loaded, marked or begun to accuse since you weighed |
| `p` | After any verdict | Practices from this game's steps |
| `o` | After a practice game's verdict | Drops the practice, and brings back the real game at its verdict |
| `r`, `n` | After any verdict | Starts a real game of this puzzle with the same coins, or of the next listed puzzle. After The royal mint, `n` starts Pocket change |

## One more coin
To see whether your method stretches, press `+` at a real game's verdict or in its replay, after a win or a loss. That starts a new real game with one more coin and the same allowance of weighings, such as "The purse: 6 coins". You can do it again after that game. After a practice game, `+` does nothing, so press `o` first.

`+` stops at 3 coins for 2 weighings, 12 for 3 and 39 for 4, because no method is sure to win with more. So The purse and The till go up to 12 coins, and The strongbox and The treasury to 39, while the other three puzzles are at their limits already. The key row says "+ one more coin" just when it works, and at a limit `+` tells you why it doesn't.

A game with added coins has the usual opponent, hints, replay and practice, but earns no star. `r` keeps its coins, while `n` and the menu start a puzzle with the coins that are listed. More than 26 coins need more than 60 columns, and if your window is too narrow, the game says so and waits.

## What's proved
An *explanation* is a coin and a fault, heavy or light, that fit every result so far: with that coin a gram off, the heavier pan sank each time. You have a *sure win* if you can get down to one explanation in the weighings left, whichever way the scale tips. These rules hold for every puzzle, with or without added coins, however you play.

**The scale**
- It never lies: there's always an explanation.
- Each result leaves as many explanations as any other would. If some result would spoil your sure win, you get one that does.
- Tied results are equally likely, provided that the random numbers are fair.

**A game**
- It starts as a sure win, and wouldn't with one weighing fewer.
- You can make any weighing with even, loaded pans until the allowance is used up, and none after that.
- Just the coins that you loaded are weighed, and just the accusation that you set up is made.
- A refused weighing has a true reason, costs nothing, keeps your pans and marks, and ends any marking.
- You win exactly when you name the only explanation left. Otherwise you're answered with a different one, which has another coin whenever one fits.
- Results and verdicts are never taken back, except that practice can change its latest result before the verdict. A hint stays counted as used.
- A hint sets your marks to what the record shows. It's right about whether one explanation is left, or the win is sure or gone, and a weighing that it loads keeps the win. While a weighing is left, one that only sets your marks, or says that the win is gone, leaves you on the pan that you're loading.
- The menu quits or replaces a game that's under way only if you answer `y` to its question. Ctrl-C doesn't ask, and loses the game.
- No swing of the beam is running while a game's record is empty, or at the start of a replay. That the balance is then drawn level is only tested.

**The replay**
- Each step has exactly the explanations that were left at that point.
- If it blames a weighing for your loss, the win was sure at every step before it, and at none after it.
- It blames your accusation only if the win was still sure: as a guess if several explanations were left, and as a wrong name if one was.
- The weighing that it suggests would have been allowed, and would have kept the win whatever its result.

**Practice**
- It starts from the latest step, up to the one asked for, that had a sure win and a weighing left. It has the same record up to there, and just the weighings that were then left.
- Every result, even a changed one, is one that the scale could have given in a real game.
- Changing a result leaves the rest of the record alone, costs no weighing, and neither loses a sure win nor brings one back.
- No key in practice changes your stars.
- The real game is kept unchanged while you practice, and going back restores it. Starting another real game forgets it.

**One more coin**
- A coin can be added just when a real game has its verdict, and one more coin would still be a sure win in the same allowance.
- That starts a real game of the same puzzle with one more coin, an empty record, nothing marked or loaded, and no hint used.
- No key in a game with added coins earns or changes a star.
- Retry, practice and the replay have just the coins of the game that they came from.

**Where the proofs stop.** They cover what the game works out, and don't rule out a panic (see the last section). These are only tested:
- Everything that's drawn or said, including the menu's questions, what letters do, why `+` starts no game, and which keys are offered.
- That each key does its job, such as `+` adding the coin, `r` retrying, `p` practicing from the step on the screen, `o` going back, and `/` reaching every tied result in order.
- Which marks come back in practice.
- That a win at a listed puzzle earns its star, and which star.
- That the random numbers are fair, and differ from game to game.

## What's only tested
- **The screen.** src/honesty.tests plays chosen and generated games by their keys, with and without added coins, in three sizes of window, and reads the screen as a player would. It checks the balance, the record, the opponent's words, the hints, the verdict and every step of the replay against each other, and against a slow model that weighs in grams. Advice is read back from the screen and tried on that model. It does the same for practice after practice, with marks and `/` along the way, and then checks that `o` brings back the real game. Every count that `+` can reach is won, retried and replayed in its smallest window.
- **What the screen says of the keys.** src/promises.tests reads the key rows, and what the message says of letters, in each mode and after generated keys. It presses each key on a copy of the game, and checks that it does what was said. It also tries every key during play, and if one changes what letters do, the message has to say what they now do.
- **The layout.** The chains are checked to be clear of every number of coins, and in generated window sizes. The menu is checked for holes in 42 sizes.
- **Ties** are seen to go different ways within a game, between games and between runs, and each way about as often.
- **Backspace** is tried on generated runs of letters and hints, and has to bring back each earlier screen.
- **The other keys, the marks, the colors, the menu and its awards** have example tests.

The rules are also compared with a search of every weighing for up to five coins, and a script plays and practices the largest puzzle on a real terminal, and works The treasury up to 39 coins there.

## What's checked at run time
Indexes, arithmetic and each `require` are checked as the program runs, unless the compiler has shown them safe. So an accusation after the verdict, a replay or practice before it, a coin that isn't in the game, or a game with more coins than can be won would panic, which undoes that key. Tests press generated keys to look for such a panic.
