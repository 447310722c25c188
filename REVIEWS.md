# Reviews

## 2027-01-07: the whole package, at 5f24f99
**No bug found.** Everything was tried from a separate project that imports the package, in an optimized build.

- **Choosing:** 102,000 random requests with codewords of up to 130 gave the same `design`, `compare` and `survives` as trying each layout in turn, with its bursts measured from `place`. Memory limits were none, 0, a layout's exact size, a byte less, and random. Also tried: a codeword of 1, a strength of 0, a burst of 2^56 and the largest memory limit.
- **Streaming:** 104,000 random streams (282 million symbols) had up to five layouts, some of them empty or with no delay, and chunks of 0 to 20,000. Frames were lost, repeated and reordered, and each beacon was taken apart and rebuilt. The wire, its filler, `progress` and every returned symbol and flag were as README.md says.
- **Time:** a 13-minute search of codewords from 55,440 to 65,536, with and without memory limits, found no request over 0.7 s.
- **Memory:** hand-made layouts for codewords of up to 1,000,003 each carried 300 million symbols, and peak memory stayed under the two reported buffers.
- README.md's three programs print what it says.

### For the owner to decide
README.md or NOTES.md allows each of these, but they could hurt a user. The layout is `:staggered(12, 17)` for codewords of 204, unless another is named.

1. **A frame that arrives twice loses symbols, or repeats them.** Join before every frame, as README.md suggests, with frames of 1,000, and give the sixth twice. The repeat starts afresh, and symbols 3,756 to 5,099 never come back, though every place was heard. With frames of 4,080, repeating the second returns symbols 4,080 to 5,915 twice. `:afresh` and `progress` show it, but only afterwards. A caller has to drop stale frames itself, and README.md doesn't tell it to.
2. **A lost or damaged mark, or a damaged beacon, gives wrong symbols that aren't flagged.** Change to `:helical(13)` after 4,080 symbols and send 4,080 more. Without the mark, 4,071 wrong symbols come back. With its `at` one codeword late, it's accepted, and 203 do. A beacon whose position is 1 too high is accepted, and all 1,633 symbols from the next 4,080 places are wrong.
3. **A receiver can't tell that a stream has ended.** Give it 100 idle places after a finished sender's last, and it returns 100 symbols that were never sent, unflagged. Neither a mark nor a beacon announces the end.
4. **The memory limit broke some callers that don't use it.** A `match` on the three older refusals with no `else` no longer compiles, though the ticket said that such programs need no edit. This is the open question in NOTES.md.
5. **`survives` is slow for a very long codeword.** `Layout(2^28, :staggered(2, 2^30)).survives(100, 50)` takes 18 s, and the time grows with the codeword.

### What's called proved
One sentence said more than its claims. They let an end panic in the check on its count of places, and don't say when that check fails. In a scratch copy where it failed after 1,000 places, every claim was still proved. The real check is right, and tests cover it, so README.md now lists the limit as tested. It also now says that "once each" doesn't hold across a fresh start.
