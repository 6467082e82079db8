# Notes

## Open questions
- The spec answers a lucky guess "with another coin that fits the whole record". If only the accused coin is still suspected, and it could be heavy or light, there is no other coin. The accusation still fails, and the answer is the same coin with the opposite fault.

## Rules that must always hold
1. The scale never lies: some false coin always explains every result so far.
2. The scale never goes easy on me: if any honest result would spoil my sure win, I get such a result.
3. I win exactly when the coin and fault that I name are the only explanation left.
4. When I lose, I'm shown an explanation that fits the whole record, with another coin whenever one fits.
5. Every puzzle can be won in the weighings allowed, and I never get more than those.
6. The replay tells the truth about who was still suspected, and about where my sure win slipped away.
