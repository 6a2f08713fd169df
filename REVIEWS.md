# Reviews

## 2027-01-07, after backgrounds were added

No bug found.

### What was tried
All of it ran from a separate project that added the package.

- 20,000 random sprites, sheets, atlases and maps, with default and random rules, every wrap, and a background or none. The 12,591 whose rules were accepted matched a new plain enlarger, down to the numbering of added tiles. Every conflict that was reported was true, and no pair was listed twice.
- The two kernels against each other, and sheets against atlases, at every width up to 4,299, on thousands of random grids, and on pictures of 5,000,000 by 1, 1 by 5,000,000 and 16,384 by 4,096. Nothing differed or panicked.
- Zero, negative and the largest numbers for the sizes of images, sprites, frames and maps, and for frames' positions and tile numbers. 20,000 rules, most with odd marks or spacing. Nothing panicked.
- Maps of a million cells with tiles of 1 to 128 pixels a side, a million maps of one cell, and atlases of a million frames, repeated or not. Times and memory fit the README's.
- The README's four examples, and a new project's first `stet prove`, which passed in about three minutes.

### For the owner to decide
The README or the notes already give the rule behind each of these. Pictures are written row by row.

1. **With a background, a corner that's rounded by one pixel isn't fully smoothed.** Tripling "0110 1111 1111 0110" by the default rules with background 0 begins "000001100000 000111111000 000111111000 011111111110". The same ball inside a margin of 0 has "001111111100" as that third row, so trimming it leaves a notch at each corner. The transparent corner pixel counts as lone, and is kept whole. This is the notes' second open question, and it affects a very common shape.
2. **With a background, a user's rule may not cut a trimmed sprite's corners.** With only the README's "corner" and background 0, "11 11" doubles to a solid square. Inside a margin of 0 it becomes "0110 1111 1111 0110". This is the notes' first open question.
3. **A checkerboard isn't always sharp at its corners,** though the notes say without exception that the default rules leave it so. Doubling "1010 0101 1010 0101" with background 0 gives "11001110" as the second row, and "01110011" as the seventh. The same happens inside a margin of 0, so it's what the ticket asks for, and the note says too much.
4. **A user's own rule can erase an eye that isn't lone.** The rule "oaa aoa aaa", painting "aa aa", erases the middle of "100 010 000". The rule "aaa ooo aaa", with the same paint, erases the 1 from a tile "0 1 0" of one column that wraps horizontally.
5. **A large table of rules is slow to check.** Scale2x, spelled out as 999 whole neighborhoods that each paint all nine places, took 31 s in `RuleSet.new`. The first 256 took 2 s.
