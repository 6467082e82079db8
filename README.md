# The Slippery False Coin

A terminal puzzle. One coin is false, and may be heavy or light, but the scale hasn't decided which: it gives the least helpful answer that it honestly can. Corner it in the weighings allowed, name the coin and its fault, and then watch the replay. There are seven puzzles, from 3 coins in 2 weighings to 39 in 4.

    stet build
    tmp/main

It fits a terminal of 80 by 24, and grows with the window.

## Playing
Each coin is a letter. Press `4` for the classic dozen, type `abcd efgh` and press Enter, and you've weighed four against four.

| Key | What it does |
|-|-|
| a letter | Puts that coin on the current pan, or takes it off. After `z` come the capitals |
| Space, ←, → | Changes pan |
| Backspace | Takes back the latest coin, or the latest part of an accusation |
| Enter | Weighs |
| `+`, `-` or `=`, then letters | Marks coins as maybe heavy, maybe light or genuine. Space goes back to the pans |
| `!`, a letter, `+` or `-`, Enter | Accuses that coin of being heavy or light, which ends the game |
| `?` | Puts your marks right. If they're right already, it loads a winning weighing |
| Esc | Opens the menu, where `q` quits |

In the record, ▼ is a coin whose pan sank, ▲ one whose pan rose, and = one whose pan stayed level. After the verdict, Enter starts the replay, and ← and → step through it.

## What's proved
A *sure win* is defined by the game itself: only one explanation is left, or some weighing leads to a sure win whichever way the scale tips. For every puzzle and every way of playing it:

- Some false coin always explains every result so far.
- If any result of your weighing would spoil your sure win, you get a result that does.
- You win exactly when what you name is the only explanation left. Otherwise the answer is a different explanation that fits the whole record, with another coin whenever one fits.
- Every puzzle starts as a sure win. You can make any weighing with even, loaded pans until the allowance is used up, and none after that.
- The suspects listed for a record are exactly those that explain it. The weighing that's blamed for a loss had a sure win before it and none after it, and the accusation is blamed only if the win was still sure.
- While there's a sure win, the weighing that the program works out for hints and the replay keeps it.

## What's only tested
The proofs rest on a six-case table of which way the pans tip, which is tested against weights in grams. The keys, the marks, the drawing and the wording are only tested, and so is their use of the proved rules. The rules are also compared with a search of every weighing for up to five coins, and a script plays the largest puzzle on a real terminal.
