# Notes

## Open questions about the spec
- Should a beacon from just before a change with no delay undo that change? If the receiver has followed the mark early and heard up to it, it has already changed. That beacon isn't out of date, and has one mark fewer, so the receiver starts afresh in the old layout, without the mark. The frame's symbols then come back wrong and unflagged, even on a perfect link. For now that stands, and README.md says to ask for the beacon after the change.

## Rules that must always hold
1. Whatever the sizes of my chunks, every symbol I send comes back once, in order and with its doubt flag, even across a layout change. A receiver that starts afresh at a beacon keeps rule 8 from there on instead.
2. No burst within the length that I stated damages more symbols of one codeword than my code can mend, wherever it lands and whichever line the codeword starts on, even on a layout change.
3. For codewords of up to 65,536, I get the qualifying layout with the least delay, uneven lines included, and I'm refused only if none is within both my delay limit and any memory limit.
4. A symbol comes back after exactly the delay that its layout states.
5. Once a sender or a receiver is made, it takes no more memory.
6. A call that's refused changes nothing.
7. A sender or a receiver that's used as README.md says never panics.
8. After starting afresh, I get exactly what a receiver that heard everything would give, from the first codeword that I heard whole. I never get filler or a stale symbol.
9. Giving beacons to a receiver that's in step never costs me a symbol, unless I insist on a fresh start.
10. Beacons and joins, insisted on or not, take no memory and never panic, and a refused join changes nothing.
11. I'm never given a layout whose buffer is over my memory limit.
12. Without a memory limit, no layout is ruled out for its buffer, however large, and I'm never refused for memory.
13. A lost frame never makes the receiver forget a mark that's still ahead.
14. If I begin a frame at each change, join before each frame, and drop those that are out of date, then lost, repeated and reordered frames never make a symbol come back wrong, twice or out of order.

## Other rules
- The delay limit covers both ends: it's the time from entering the sender to leaving the receiver, counted in symbols.
- The caller carries each mark and beacon, by its own framing or control channel. A mark among the symbols could be destroyed by a burst, or be imitated by data.
- A codeword's length is judged before any other need, so one that's too long is refused as such even if the code mends nothing, or needs no spreading.
- A request is refused for memory only if it would be met without its memory limit. Any other refusal has the reason that it would have without that limit.
- If layouts tie for the least delay, rectangular is chosen before helical, and helical before staggered. Among staggered ones, the one with the fewest lines is chosen.
- If the code can mend the burst with no spreading, the choice is `:rectangular(1)`, which has no delay and no buffer.
- Filler is a zero byte that isn't in doubt. Damage to it is ignored.
- A stream may be finished partway through a codeword, but a layout can only be changed between codewords. The next layout may be for codewords of another length.
- A finished sender can't be used again. To push out what's held and then carry on, change to the same layout.
- A mark that's repeated, out of order, already passed, or not at the end of a codeword is refused.
- A stream can run for 2^63 places on the wire, which is over 90 years at the package's top speed. An end panics if it would pass that, or 2^56 marks.
- A beacon that breaks several rules is refused for the first: room for its layout, its position against its layout's start, its count of symbols, the limit on its position, the limit on its marks, its mark ahead, and then being out of date.
- A beacon is judged before it's compared with the receiver, so one past 2^62 places or 2^55 marks is refused even by a receiver that's in step.
- A beacon's mark may be at the beacon's own position, though no sender gives one so. The receiver joins, and then changes layouts at once.
- A receiver that has accepted no beacon finds none out of date, however much it has heard.
- A finishing sender's beacon doesn't say that the stream is ending.
