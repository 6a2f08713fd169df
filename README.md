# enlarger

Small game sprites look blocky when they're enlarged, and muddy when they're blurred. This Stet package doubles or triples them with smooth diagonals, using only colors that were already there. It works on single sprites, sprite sheets, atlases, wrapping tiles and tile maps, by its default rules or by your own.

## Enlarge a sprite

Add the package to your project with this command, where DIR is this folder:

    stet add DIR art/enlarger

An image is a list of palette numbers from 0 to 255, in reading order. Save this program as src/main.stet, and run it with `stet run src/main.stet`. It doubles a short diagonal line.

```stet
import art/enlarger { Image, RuleSet }

fn main() {
  sprite = Image.new(4, 4, [0, 0, 0, 0, 0, 1, 0, 0, 0, 0, 1, 0, 0, 0, 0, 0])
  rules = RuleSet.default(:double)  // Or :triple. Make this once, and use it for every sprite.
  large = rules.enlarge(sprite)
  for y in 0..large.height { Console.print(large.row(y).map(color => "{color}").join("")) }
}
```

It prints the line with the gap between its two pixels filled in:

```text
00000000
00000000
00110000
00111000
00011100
00001100
00000000
00000000
```

## Enlarge a sheet, an atlas or a tile

| Call | What it enlarges |
|-|-|
| `rules.enlarge_sheet(image, 16, 16)` | A grid of sprites of that width and height, which have to fill the image exactly. |
| `rules.enlarge_atlas(image, frames)` | A sheet with gaps or mixed sizes. Each `Frame { x, y, width, height }` is a sprite, and the gaps become plain blocks. |
| `rules.enlarge(image, :both)` | A tile that wraps. The other choices are `:horizontal` and `:vertical`. A sheet or a frame can have a `wrap` too. |
| `rules.enlarge(image, background: 0)` | A trimmed sprite, with that color beyond its border. See [Backgrounds](#backgrounds). |
| `rules.enlarge_maps(image, 16, 16, maps)` | A sheet of tiles and the maps that use it. See [Tile maps](#tile-maps). |

An atlas is refused if a frame has a negative size, leaves the image, or shares a pixel with a different frame. The error names the first frame that's bad by itself or overlaps an earlier one.

To see a sheet at all three sizes, run the demo in this folder, and open tmp/demo.svg in a browser:

    stet build demo/main.stet -o tmp/demo
    tmp/demo > tmp/demo.svg

## What's proved and what's tested

These are proved for any rules that are accepted, down to the vector code. Those about sprites hold with any background, or none.

- Every output color comes from the source pixel, or from an adjacent one in the same sprite.
- Mirroring or turning a sprite before enlarging it gives exactly the same result as doing so afterward.
- A lone pixel, such as an eye, is kept as a whole block. A pixel is lone if nothing next to it has its color, even diagonally, across a tile's seam or as the background.
- Every other pixel is painted just as the rules say, at a sprite's border too, and an atlas's gaps are plain blocks.
- A sprite comes out the same alone, on a sheet or in an atlas, and a wrapping tile comes out as it would among its copies.
- By the default rules, a trimmed sprite that has a background and doesn't wrap comes out as it would inside a margin of that color.
- Every conflict between rules is reported with a true example, and no false one is. The default rules never conflict.
- An enlarged map has no seams, and its sheet has no needless tile. That is, each added tile is used, and no two with the same source look the same. The rest of [Tile maps](#tile-maps) is proved too, apart from the order of the added tiles.
- Sheets, atlases and maps are refused just for the reasons on this page, and the error blames the right frame, map or cell.

These are only tested:

- A program that adds the package can be proved and released. slow/release.sh checks that for each call and each example on this page. It's run by hand, since it takes a few minutes, and so does your project's first `stet prove`.
- No call panics. The proofs are about calls that return, and any index or sum that isn't proved safe is checked at run time.
- A rule's text is read correctly, a badly drawn rule is refused, and `RuleSet.default` has the same rules as `default_rules`. The proofs start from rules that have been read.
- The default rules look as [described below](#how-the-default-rules-look).
- Errors are worded correctly, the first bad rule is the one that's blamed, and a conflicting pair is listed only once.
- The default rules run on their faster code, and the cache in `enlarge_maps` stays within its limit. Time and memory were measured by hand.
- The definitions that the proofs start from are right, such as what a rule means and where a pixel's neighbors are. The tests check them by comparing the package with a plain enlarger, and with Scale2x and Scale3x. They include a sheet of 4096 by 4096 and maps of a million cells.

## How the default rules look

They smooth diagonal lines, diagonal edges and gentle slopes, and they keep some of every pixel's own color. The corners of boxes and the ends of straight lines stay sharp on a background of one color, and so does the inside of a checkerboard.

They only see nine pixels at a time, so look over your art in these three cases:

- A box may lose a corner where a third color touches it, so two boxes of different colors that meet at a corner come apart.
- A checkerboard's corners may be smoothed if they have the background's color.
- Where two diagonals cross, joining one can cut the other, even in a shape of one color.

For example, this arrow's head comes off its shaft when it's doubled, here with background 0. The pixels at its neck look just like a thin line of 0 that crosses an area of 1.

    11100    1111110000
    11000    1111110000
    10100    1111000000
    00010    1110000000
    00001    1100110000
             1100111000
             0000011100
             0000001110
             0000000111
             0000000011

## Backgrounds

Beyond a sprite's border, rules see its nearest pixel again, so a round outline gets a bump where it touches its frame. If you name the palette number that lies beyond, they see that instead.

```stet
import art/enlarger { Image, RuleSet }

fn main() {
  dome = Image.new(6, 3, [0, 0, 1, 1, 0, 0, 0, 1, 1, 1, 1, 0, 1, 1, 1, 1, 1, 1])
  large = RuleSet.default(:double).enlarge(dome, background: 0)
  for y in 0..large.height { Console.print(large.row(y).map(color => "{color}").join("")) }
}
```

It prints this, where with no background the first row would be 000011110000:

```text
000001100000
000111111000
001111111100
011111111110
111111111111
111111111111
```

- Rules see the background beyond every border that doesn't wrap, diagonals included. Where a sprite wraps, they see its far side.
- `enlarge_sheet` and `enlarge_atlas` take one `background` for the whole call. Each sprite has it beyond its own frame, whatever is drawn next to it. Tile maps don't take one.
- A rule only paints the background's color where the sprite has it next to the pixel. Elsewhere that part of the pixel keeps its own color, so your own rules may leave a corner square that they would round inside a margin.

## Tile maps

A tile that's enlarged alone gets a notch wherever a coast or a slope crosses into the next one. `enlarge_maps` gives you a new sheet and new maps, which make exactly the picture that you'd get by enlarging each whole level. `lay_map` makes that picture from a map, old or new.

```stet
import art/enlarger { Image, MapCell, RuleSet, TileMap }

fn main() {
  // Two tiles of 2 by 2, side by side. Tile 0 is blank, and tile 1 is a diagonal line.
  sheet = Image.new(4, 2, [0, 0, 1, 0, 0, 0, 0, 1])
  (blank, line) = (MapCell { tile: 0 }, MapCell { tile: 1, orientation: :mirrored })
  level = TileMap { columns: 2, rows: 2, cells: [blank, line, line, blank] }

  new = RuleSet.default(:double).enlarge_maps(sheet, 2, 2, [level])
  Console.print("cells {new.maps[0].cells.map(cell => cell.tile)}, sources {new.sources}")

  preview = enlarger.lay_map(new.sheet, 4, 4, new.maps[0])
  for y in 0..preview.height { Console.print(preview.row(y).map(color => "{color}").join("")) }
}
```

It prints:

```text
cells [2, 3, 3, 4], sources [0, 1, 0, 1, 0]
00000011
00000111
00001110
00011100
00111000
01110000
11100000
11000000
```

- Tiles are numbered from 0, and cells are listed, in reading order. A cell may have any of the eight `Orientation`s. One such as `:mirrored_turned_right` mirrors left to right, and then turns.
- A laid map counts as one sprite, so rules see across the edges of its tiles, and never into another map. A map may have a `wrap` for its outer edges. Each new map keeps its size, its wrap and its cells' orientations.
- The new sheet begins with all the old tiles, each enlarged alone with no wrap, so every old number stays good. A cell that looks different among its neighbors gets an added tile, which it shares with the cells that have the same source and look, in any map or orientation. Added tiles are numbered in order of first use.
- `sources` has each new tile's old number, so that you can carry over collision data, and its size is the count of tiles.
- The new sheet is as many tiles across as the old one, and has as few rows as it needs. Any spare slots repeat the last tile.
- Both calls fail with `UnevenSheet` if the tiles don't fill the sheet. Otherwise they fail with `InvalidMap` for the first map that has no column or row, the wrong count of cells, a tile that the sheet lacks, or a quarter turn of a tile that isn't square.

## Writing rules

Draw a rule once, and it applies in all its rotations and mirror images. This program adds the classic Scale2x rule to the default ones, so that square corners are rounded too.

```stet
import art/enlarger { Image, Rule, RuleSet }

fn main() {
  // . a .
  // a o A   becomes   a .
  // . A .             . .
  corner = Rule { name: "corner", pattern: ".a. aoA .A.", paint: "a. .." }
  rules = RuleSet.new(:double, enlarger.default_rules(:double) + [corner])
  large = rules.enlarge(Image.new(3, 3, [0, 0, 0, 0, 1, 1, 0, 1, 1]))
  for y in 0..large.height { Console.print(large.row(y).map(color => "{color}").join("")) }
}
```

It prints:

```text
000000
000000
000111
001111
001111
001111
```

- `pattern` is the 3 by 3 neighborhood, with the pixel in the middle. Equal small letters are one color, and different ones are different colors. A capital is any color but its small letter's, and a dot is any color.
- `paint` shows the places of the enlarged pixel, which is 2 by 2 for `:double` and 3 by 3 for `:triple`. A small letter paints that color, and a dot leaves the place to other rules. A place that no rule paints keeps the pixel's color.
- `rank: :higher` or `rank: :lower` makes a rule apply only if each neighbor's color that it paints has a higher, or lower, palette number than the pixel's. That breaks ties where two colors would cut into each other. The default rules let the higher number win, so give transparency 0 and your outlines the last number.

Your own rules can erase an eye that isn't lone, such as one that touches an outline of its color diagonally. In a tile that wraps around a single column or row, every pixel is next to itself, so none is lone.

Rules have no order. If two of them, or two orientations of one, could paint a place in different colors, `RuleSet.new` fails with `:conflicts`. That lists each such pair with an example:

    "mine" (as drawn) and "mine" (mirrored and turned left) disagree about column 0, row 0 for the pixels 202 122 222

## Speed

bench/main.stet measured these times for the default rules, on four cores of a Xeon with AVX-512. With only AVX2 they're up to twice as long.

| Source | Doubled | Tripled |
|-|-|-|
| One sprite of 16 by 16 | 0.26 µs | 0.34 µs |
| A sheet of 512 by 512 | 0.10 ms | 0.18 ms |
| A sheet of 4096 by 4096 | 8 ms | 15 ms |

The default rules have vector code of their own, which shares a result of 1.5 MB or more among the cores. Other rules, even the defaults with one added or renamed, run on general code and one core, and so do the defaults when there's a background. That takes five to seven times as long, or some twenty times in an atlas. A background makes your own rules take up to a third longer.

`enlarge_maps` works a cell at a time, so it doesn't need room for a level's picture. Beyond the maps, it needs about twice the size of the new sheet, which is large if nearly all the cells look different. These figures are for tripling a million cells by the default rules, and include the 16 MB that the cells take. On the general code, the times were up to twice as long.

| Tiles | A repeating map | 16 tiles of one color each, at random |
|-|-|-|
| 16 by 16 | 0.8 s, 18 MB | 2.2 s, 54 MB |
| 64 by 64 | 2.8 s, 19 MB | 19 s, 439 MB |

`RuleSet.new` compares every pair of rules, so twice as many take four times as long. A table of 256 rules took 0.07 s when each painted one place, and 4 s when each painted all nine.

To change the package, start with AGENTS.md, which says where everything is.
