# Reviews

## 2027-01-07: the whole package, at 5f24f99
**No bug found.** Everything was tried from a separate project that imports the package, in an optimized build.

- **Choosing:** 102,000 random requests with codewords of up to 130 gave the same `design`, `compare` and `survives` as trying each layout in turn, with its bursts measured from `place`. Memory limits were none, 0, a layout's exact size, a byte less, and random. Also tried: a codeword of 1, a strength of 0, a burst of 2^56 and the largest memory limit.
- **Streaming:** 104,000 random streams (282 million symbols) had up to five layouts, some of them empty or with no delay, and chunks of 0 to 20,000. Frames were lost, repeated and reordered, and each beacon was taken apart and rebuilt. The wire, its filler, `progress` and every returned symbol and flag were as README.md says.
- **Time:** a 13-minute search of codewords from 55,440 to 65,536, with and without memory limits, found no request over 0.7 s.
- **Memory:** hand-made layouts for codewords of up to 1,000,003 each carried 300 million symbols, and peak memory stayed under the two reported buffers.
- README.md's three programs print what it says.

### For the owner to decide
README.md or NOTES.md allows each of these, but they could hurt a user. The layout is `:staggered(12, 17)` for codewords of 204, unless another is named.

1. **A frame that arrives twice loses symbols, or repeats them.** Join before every frame, as README.md suggests, with frames of 1,000, and give the sixth twice. The repeat starts afresh, and symbols 3,756 to 5,099 never come back, though every place was heard. With frames of 4,080, repeating the second returns symbols 4,080 to 5,915 twice. `:afresh` and `progress` show it, but only afterwards. A caller has to drop stale frames itself, and README.md doesn't tell it to.
2. **A lost or damaged mark, or a damaged beacon, gives wrong symbols that aren't flagged.** Change to `:helical(13)` after 4,080 symbols and send 4,080 more. Without the mark, 4,071 wrong symbols come back. With its `at` one codeword late, it's accepted, and 203 do. A beacon whose position is 1 too high is accepted, and all 1,633 symbols from the next 4,080 places are wrong.
3. **A receiver can't tell that a stream has ended.** Give it 100 idle places after a finished sender's last, and it returns 100 symbols that were never sent, unflagged. Neither a mark nor a beacon announces the end.
4. **The memory limit broke some callers that don't use it.** A `match` on the three older refusals with no `else` no longer compiles, though the ticket said that such programs need no edit. This is the open question in NOTES.md.
5. **`survives` is slow for a very long codeword.** `Layout(2^28, :staggered(2, 2^30)).survives(100, 50)` takes 18 s, and the time grows with the codeword.

### What's called proved
One sentence said more than its claims. They let an end panic in the check on its count of places, and don't say when that check fails. In a scratch copy where it failed after 1,000 places, every claim was still proved. The real check is right, and tests cover it, so README.md now lists the limit as tested. It also now says that "once each" doesn't hold across a fresh start.

## 2027-01-07: where the first review didn't look, at 0c5949f
**No bug found.** Everything was tried from a separate project that added the package by `stet add`, in a build from `stet release` unless another is named.

- **Other builds:** 3,000 random streams (86 million symbols, up to three layouts each) matched the textbook places in each of six builds: release, development, `--min`, `--no-avx512`, Wasm and JavaScript. An ARM build compiles, but wasn't run.
- **Copies and filled losses:** in those streams, each end was copied partway, and the copy carried on after the original was given junk. Each stream also had a loss filled with doubted symbols, often across a change, and only the symbols in it were touched.
- **Buffers over 4 GiB:** one layout of each family ran for 5 to 7 billion places, and every symbol and flag came back right.
- **Longer codewords:** for 5,000 requests with codewords of 131 to about 4,200 and bursts of up to 2^40, `compare` agreed with a separate checker in C. Half had a memory limit at a layout's size, or a byte less.
- **Extremes:** codewords, depths and steps of 2^56 were streamed and joined at 2^62. A sender whose buffer can't be had stops with "out of memory", as README.md allows.
- **Time:** none of 7,328 random requests, with codewords of up to 65,536 and bursts and limits of every size, took over 0.6 s. The ticket's case 7 takes 0.5 s natively and in Wasm, and 5 to 7 s in JavaScript. Chunks of one symbol run at 22 to 40 million a second, and 2 by 2 blocks at under 70, which is below the range in README.md's table.

### For the owner to decide
These are beside the five above. README.md allows each, but they could hurt a user. In the first two, codewords of 255 change from `:helical(2)` to `:helical(4)` after 2,040 symbols, so the mark is at 2,294. Frames are 1,500 places, and the receiver joins before each.

1. **A lost frame can undo a mark that `follow` accepted.** Give the mark first, as a control channel that's quicker than the data would, and lose the first frame. The next join starts afresh and forgets the mark, and 704 wrong symbols come back unflagged. With no loss, the same calls give none. Following the mark again after `:afresh` mends it. README.md says that the mark is forgotten, and to give beacons and marks in the order they were made, but it also suggests a control channel, and never says to give a mark again.
2. **Beacons alone don't carry every mark, even on a perfect link.** That change is drained within one frame, so no beacon has its mark. A receiver that's given only beacons returns 704 wrong symbols unflagged, and then starts afresh and misses the new layout's first 765. README.md does say to carry each mark, but test/patchy.stet gives only beacons, and works because it begins a frame at each change.
3. **A beacon doesn't say which stream it's from.** Two senders run `:staggered(12, 17)` for codewords of 204, in step with each other, as a main and a standby might. Switch a receiver from one to the other at 5,000. `join` says `:in_step`, and 1,122 of the first sender's symbols come back unflagged among the second's. No call asks for a fresh start, so the caller has to make a new receiver.
4. **Two bursts needn't be very "close together" to add up.** With that layout and a strength of 8, a burst of 96 and one more error, with as many as 2,362 clean places between them, put 9 errors in one codeword. That's more than the layout's delay, and nothing reports the gap that's needed.
5. **Regular frame loss can leave nothing at all.** With that layout and frames of 1,000, joining after each loss returns 67% of the symbols if one frame in 10 is lost, 16% for one in 4, and none of 1,020,000 for one in 3.
6. **A memory limit doesn't reserve room for a later layout.** With a limit of 8,192, (255, 16, 32, 3,000) gives a layout of 4,906 bytes, and a burst of 48 gives one of 5,222. A sender made for the first refuses the second with `:no_room`, though both fit the limit. Room can only be asked for by naming a layout in `later`.
