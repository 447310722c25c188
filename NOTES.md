# Notes

## Rules that must always hold
1. Whatever the sizes of my chunks, every symbol I send comes back once, in order and with its doubt flag, even across a layout change. A receiver that starts afresh at a beacon keeps rule 8 from there on instead.
2. No burst within the length that I stated damages more symbols of one codeword than my code can mend, wherever it lands and whichever line the codeword starts on, even on a layout change.
3. For codewords of up to 65,536, I get the qualifying layout with the least delay, uneven lines included, and I'm refused only if none is within my limits. Its buffer is never over my memory limit, and if I give none, no buffer is too large. I'm refused for memory only if my request would be met without that limit, and any other refusal has the reason that it would have without it.
4. A symbol comes back after exactly the delay that its layout states.
5. Once a sender or a receiver is made, it takes no more memory, even for a beacon or a join.
6. A call that's refused changes nothing, and that includes a join.
7. A sender or a receiver that's used as README.md says never panics. Beacons and joins, insisted on or not, never panic at all.
8. After starting afresh, I get exactly what a receiver that heard everything would give, from the first codeword that I heard whole. I never get filler or a stale symbol.
9. Giving beacons to a receiver that's in step never costs me a symbol, unless I insist on a fresh start.
10. A lost frame never makes the receiver forget a mark that's still ahead.
11. If I begin a frame at each change, join before each frame, and drop those that are out of date, then lost, repeated and reordered frames never make a symbol come back wrong, twice or out of order.

## Other rules
- If the code can mend the burst with no spreading, the choice is `:rectangular(1)`, which has no delay and no buffer.
- Damage to filler is ignored.
- A stream may be finished partway through a codeword.
- A finished sender can't be used again. To push out what's held and then carry on, change to the same layout.
- The next layout may be for codewords of another length.
- A mark that's repeated, out of order, already passed, or not at the end of a codeword is refused.
- A beacon that breaks several rules is refused for the first: room for its layout, its position against its layout's start, its count of symbols, the limit on its position, the limit on its marks, its mark ahead, and then being out of date. So one past 2^62 places or 2^55 marks is refused even by a receiver that's in step.
- A beacon's mark may be at the beacon's own position, though no sender gives one so. The receiver joins, and then changes layouts at once.
- A receiver that has accepted no beacon finds none out of date, however much it has heard.
