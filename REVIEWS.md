# Reviews

## 2027-01-07, after backgrounds were added

No bug found.

### What was tried
All of it ran from a separate project that added the package.

- 20,000 random sprites, sheets, atlases and maps, with default and random rules, every wrap, and a background or none. The 12,591 whose rules were accepted matched a new plain enlarger, down to the numbering of added tiles. Every conflict that was reported was true, and no pair was listed twice.
- The two kernels against each other, and sheets against atlases, at every width up to 4,299, on thousands of random grids, and on pictures of 5,000,000 by 1, 1 by 5,000,000 and 16,384 by 4,096. Nothing differed or panicked.
- Zero, negative and the largest numbers for the sizes of images, sprites, frames and maps, and for frames' positions and tile numbers. 20,000 rules, most with odd marks or spacing. Nothing panicked.
- Maps of a million cells with tiles of 1 to 128 pixels a side, a million maps of one cell, and atlases of a million frames, repeated or not. Times and memory fit the README's.
- The README's four examples, and a new project's first `stet prove`, which passed in about three minutes.

### For the owner to decide
The README or the notes already give the rule behind each of these. Pictures are written row by row.

1. **With a background, a corner that's rounded by one pixel isn't fully smoothed.** Tripling "0110 1111 1111 0110" by the default rules with background 0 begins "000001100000 000111111000 000111111000 011111111110". The same ball inside a margin of 0 has "001111111100" as that third row, so trimming it leaves a notch at each corner. The transparent corner pixel counts as lone, and is kept whole. This is the notes' second open question, and it affects a very common shape.
2. **With a background, a user's rule may not cut a trimmed sprite's corners.** With only the README's "corner" and background 0, "11 11" doubles to a solid square. Inside a margin of 0 it becomes "0110 1111 1111 0110". This is the notes' first open question.
3. **A checkerboard isn't always sharp at its corners,** though the notes say without exception that the default rules leave it so. Doubling "1010 0101 1010 0101" with background 0 gives "11001110" as the second row, and "01110011" as the seventh. The same happens inside a margin of 0, so it's what the ticket asks for, and the note says too much.
4. **A user's own rule can erase an eye that isn't lone.** The rule "oaa aoa aaa", painting "aa aa", erases the middle of "100 010 000". The rule "aaa ooo aaa", with the same paint, erases the 1 from a tile "0 1 0" of one column that wraps horizontally.
5. **A large table of rules is slow to check.** Scale2x, spelled out as 999 whole neighborhoods that each paint all nine places, took 31 s in `RuleSet.new`. The first 256 took 2 s.

## 2027-01-07, again, where the first review didn't look

One bug found. No picture was wrong.

### Bug: a program that enlarges tile maps or an atlas can't be released
**Input.** With stet 20270105-b000e3838, run `stet new game tool`, empty its src/ and test/, and add the package as the README says. Save the README's example under "Tile maps", unchanged, as src/main.stet. Run `stet release`.

**The right answer** is a released program. The README offers this example, and says that a project which adds the package spends about four minutes on its first `stet prove`. The program has no claim of its own that could be at fault.

**What it did.** After about four minutes it built nothing, and said:

    deps/art.enlarger/src/patch.stet:34: not proved: the step on smooth/proofs/plan.stet:158 isn't proved. The search reached its limit at smooth/proofs/plan.stet:158.
    deps/art.enlarger/src/patch.stet:34: not proved: the step on proofs/sheet.stet:256 isn't proved. The search reached its limit at proofs/sheet.stet:256.
    release: FAILED: the claim at deps/art.enlarger/src/patch.stet:34 isn't proved.

- An atlas fails at the same two steps, for the claim at src/atlas.stet:90. To see it, take the README's first example, import `Frame`, and call `rules.enlarge_atlas(sprite, [Frame { x: 0, y: 0, width: 4, height: 4 }])` in place of `rules.enlarge(sprite)`.
- `stet prove` fails in both projects too. The map example's release also fails with `--fresh` on an idle machine, with `--thorough`, and after `stet prove deps`, which itself passes.
- `stet build` works, and the example then prints what the README shows. The README's other three examples release, and so does a call of `enlarge_sheet`.
- The package's own checks don't show it. In a clean clone, `stet prove --thorough --fresh` and `stet release` both pass.

### What else was tried
All of it ran from separate projects that added the package.

- 3,008 random sprites, sheets, atlases and maps, with colors on both sides of 128, against a new plain enlarger. A fifth were maps whose new sheet and maps were enlarged again. They matched in plain, `--dev`, `--min`, `--no-avx512`, JavaScript and Wasm builds, on one core, and under valgrind. ARM wasn't tried, since this toolchain couldn't build for it.
- 64 large jobs that shared one `RuleSet`, from parallel loops and from tasks. They gave the same pictures as one at a time.
- How the default rules look: every two-color shape within 4 by 4, every neighborhood of up to four colors, every box within 5 by 5 with each wrap, 324 thin lines, 29 circles, and some letters and icons. No pixel lost all of its color, boxes stayed sharp, and no line or circle broke.
- Maps of a million cells over 65,536 tiles, alike or random (under 5 s), sheets of 4096 by 4096 in sprites one pixel thick, a bad frame after a million shuffled good ones (4 s), and 1,000 rules that all conflict.

### For the owner to decide
1. **The default rules can cut a shape of one color in two, on a plain background.** Doubling the arrow "11100 11000 10100 00010 00001" with background 0 gives "1111110000 1111110000 1111000000 1110000000 1100110000 1100111000 0000011100 0000001110 0000000111 0000000011", whose head no longer touches its shaft, even diagonally. The same happens tripled, with no background, and inside a margin of 0. Of the 65,535 shapes within 4 by 4, 4,268 change their number of pieces. Nothing promises that shapes stay joined, but the notes only warn that boxes of different colors come apart.
