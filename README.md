# enlarger

A Stet package that doubles or triples pixel art with smooth diagonals, using only colors that were already there. Pixels are palette numbers from 0 to 255. Whatever rules you give it:

- Every output color comes from the source pixel or an adjacent one in the same sprite.
- Mirroring or turning before enlarging gives exactly the same result as doing so afterward.
- A lone pixel, such as an eye, is kept as a whole block. A pixel is lone if nothing next to it has its color, even diagonally, across a tile's seam or as the sprite's background.

Add it to your project with `stet add DIR art/enlarger`, where DIR is this folder.

```stet
import art/enlarger { Image, RuleSet }

fn main() {
  sprite = Image.new(4, 4, [0, 0, 0, 0, 0, 1, 0, 0, 0, 0, 1, 0, 0, 0, 0, 0])
  rules = RuleSet.default(:double)  // Make this once, and use it for every sprite.
  large = rules.enlarge(sprite)
  for y in 0..large.height { Console.print(large.row(y).map(color => "{color}").join("")) }
}
```

| Call | What it enlarges |
|-|-|
| `rules.enlarge(image)` | One sprite. |
| `rules.enlarge(image, :both)` | A tile that wraps. The other choices are `:horizontal` and `:vertical`. |
| `rules.enlarge_sheet(image, 16, 16)` | A grid of sprites of that width and height, each as if it were alone. A wrap may follow. |
| `rules.enlarge_atlas(image, frames)` | A sheet with gaps or mixed sizes. Each `Frame { x, y, width, height }` is a sprite, and may have its own `wrap`. |
| `rules.enlarge(image, background: 0)` | A trimmed sprite, with that color beyond its border. Sheets and atlases take one too. See below. |
| `rules.enlarge_maps(image, 16, 16, maps)` | A sheet of tiles and the maps that use it, without seams. See below. |

demo/main.stet draws a sheet at all three sizes. To see it, build and run it, and open the picture in a browser:

    stet build demo/main.stet -o tmp/demo
    tmp/demo > tmp/demo.svg

## The default rules can cut a shape

They smooth diagonal lines, diagonal edges and gentle slopes, and only see nine pixels at a time. Where two diagonals cross, joining one can cut the other, even in a shape of one color. When this arrow is doubled, here with background 0, its head comes off its shaft:

    11100    1111110000
    11000    1111110000
    10100    1111000000
    00010    1110000000
    00001    1100110000
             1100111000
             0000011100
             0000001110
             0000000111
             0000000011

The nine pixels at its neck look just like a thin line of 0 crossing an area of 1, which should be smoothed. So look over the places where a thin diagonal joins the rest of a shape.

## Backgrounds

Beyond a sprite's border, rules see its nearest pixel again, so a round outline gets a bump where it touches its frame. Name the palette number that lies beyond, and they see that instead.

```stet
import art/enlarger { Image, RuleSet }

fn main() {
  dome = Image.new(6, 3, [0, 0, 1, 1, 0, 0, 0, 1, 1, 1, 1, 0, 1, 1, 1, 1, 1, 1])
  large = RuleSet.default(:double).enlarge(dome, background: 0)
  for y in 0..large.height { Console.print(large.row(y).map(color => "{color}").join("")) }
}
```

It prints this, where with no background the first row would be 000011110000:

    000001100000
    000111111000
    001111111100
    011111111110
    111111111111
    111111111111

In detail:

- Rules see the background beyond every border that doesn't wrap, diagonals included. Where a sprite wraps, they see its far side.
- `enlarge_sheet` and `enlarge_atlas` take one `background` for the whole call. Each sprite has it beyond its own frame, whatever is drawn next to it, and an atlas's gaps stay plain blocks. Tile maps don't take one.
- The promises at the top still hold. So a rule only paints the background's color where the sprite has it next to the pixel, and otherwise that place keeps the pixel's own.
- A pixel that has the background's color, and lies on a border that doesn't wrap, isn't lone, so rules apply to it as to any other. Every other lone pixel is kept whole, on the border too.
- By the default rules, a sprite that doesn't wrap comes out exactly as it would inside a margin of the background's color. So trimming it doesn't change its shape.
- With a background, the default rules run on the slower kernel. See Speed.

## Tile maps

A tile that's enlarged alone gets a notch wherever a coast or a slope crosses into the next one. `enlarge_maps` gives a new sheet and new maps, which lay to exactly the picture that you'd get by enlarging each whole level.

```stet
import art/enlarger { Image, MapCell, RuleSet, TileMap }

fn main() {
  // Two tiles of 2 by 2, side by side. Tile 0 is blank, and tile 1 is a diagonal line.
  sheet = Image.new(4, 2, [0, 0, 1, 0, 0, 0, 0, 1])
  (blank, line) = (MapCell { tile: 0 }, MapCell { tile: 1, orientation: :mirrored })
  level = TileMap { columns: 2, rows: 2, cells: [blank, line, line, blank] }

  new = RuleSet.default(:double).enlarge_maps(sheet, 2, 2, [level])
  Console.print("cells {new.maps[0].cells.map(cell => cell.tile)}, sources {new.sources}")

  preview = enlarger.lay_map(new.sheet, 4, 4, new.maps[0])
  for y in 0..preview.height { Console.print(preview.row(y).map(color => "{color}").join("")) }
}
```

It prints:

    cells [2, 3, 3, 4], sources [0, 1, 0, 1, 0]
    00000011
    00000111
    00001110
    00011100
    00111000
    01110000
    11100000
    11000000

In detail:

- Tiles are numbered from 0, and cells are listed, in reading order. A cell may have any of the eight `Orientation`s. One such as `:mirrored_turned_right` mirrors left to right, and then turns. A map may have a `wrap`, for its outer edges.
- `lay_map` makes one picture of a map, old or new. That picture counts as one sprite, so rules see across tile edges and corners, and lone pixels are judged there. Maps never see each other.
- The new sheet begins with all the old tiles, each enlarged alone, so every old number stays good. A cell that looks different among its neighbors gets an added tile, and shares it with the cells that have the same source and look, in any map or orientation. Added tiles are numbered in order of first use.
- `sources` has each new tile's old number, for carrying over collision data, and its size is the count of tiles. The new sheet is as many tiles across as the old one, and any spare places in its last row repeat the last tile.
- Both calls fail with `UnevenSheet` if the tiles don't fill the sheet. Otherwise they fail with `InvalidMap` for the first map that has no column or row, the wrong count of cells, a tile that the sheet lacks, or a quarter turn of a tile that isn't square:

      map 1: column 0, row 1 names tile 2, which the sheet lacks

## Writing rules

Draw a rule once, and it applies in all its rotations and mirror images. This one is the classic Scale2x, which also rounds square corners. The default rules leave those sharp on a background of one color.

```stet
import art/enlarger { Image, Rule, RuleSet }

fn main() {
  // . a .
  // a o A   becomes   a .
  // . A .             . .
  corner = Rule { name: "corner", pattern: ".a. aoA .A.", paint: "a. .." }
  rules = RuleSet.new(:double, enlarger.default_rules(:double) + [corner])
  large = rules.enlarge(Image.new(3, 3, [0, 0, 0, 0, 1, 1, 0, 1, 1]))
  for y in 0..large.height { Console.print(large.row(y).map(color => "{color}").join("")) }
}
```

- `pattern` is the 3 by 3 neighborhood, with the pixel in the middle. Equal small letters are one color, and different ones are different colors. A capital is any color but its small letter's, and a dot is any color.
- `paint` is the enlarged pixel: 2 by 2 for `:double`, or 3 by 3 for `:triple`. A small letter paints that color, and a dot leaves the place to other rules. A place that no rule paints keeps the pixel's color.
- `rank: :higher` or `rank: :lower` makes a rule apply only if each neighbor's color that it paints has a higher, or lower, palette number than the pixel's. It breaks ties where two colors would cut into each other. The default rules let the higher number win, so number transparency 0 and outlines last.

Rules have no order. If two of them, or two orientations of one, could paint a place in different colors, `RuleSet.new` fails with `:conflicts`. That lists each such pair of rules with an example:

    "mine" (as drawn) and "mine" (mirrored and turned left) disagree about column 0, row 0 for the pixels 202 122 222

## Speed

Rows are compared with vector instructions, and the answers are packed into bits, so that each condition is tested for 512 pixels at once. The default rules have a kernel of their own, which also shares a result of 1.5 MB or more among the cores. Any other rules, even the defaults with one added or renamed, run on a general kernel and one core, and take about five times as long, or more in an atlas.

With the default rules, bench/main.stet measured these times on four cores of a Xeon with AVX-512. With only AVX2 they're up to twice as long.

| Source | Doubled | Tripled |
|-|-|-|
| One sprite of 16 by 16 | 0.26 µs | 0.34 µs |
| A sheet of 512 by 512 | 0.10 ms | 0.18 ms |
| A sheet of 4096 by 4096 | 8 ms | 15 ms |

bench/game/main.stet doubles and triples a whole game's sprites, sheets, tiles, atlases and backgrounds, about 83 million pixels, in 0.1 to 0.2 s.

With a background, the default rules run on the general kernel too. The table's times are then five to seven times as long, and the game takes about 1.5 s, with its atlases some twenty times slower. Other rules take up to a third longer with a background than without.

`enlarge_maps` never lays a map. One at a time, it enlarges each cell's tile with the pixels that touch it, unless it has just seen the same ones. These are for tripling a million cells with the default rules, and the memory includes the 16 MB that the cells take. On the general kernel, the same rules took up to twice as long.

| Tiles | Laid picture | A repeating map | 16 tiles of one color each, at random |
|-|-|-|-|
| 16 by 16 | 256 MB | 0.8 s, 18 MB | 2.2 s, 54 MB |
| 64 by 64 | 4 GB | 2.8 s, 19 MB | 19 s, 439 MB |

Beyond the maps, it needs about twice the size of the new sheet. So a map whose cells nearly all look different is costly, since its sheet is as large as its enlarged picture.

`RuleSet.new` compares every pair of rules, so twice as many take four times as long. A table of 256 rules took 0.07 s when each painted one place, and 4 s when each painted all nine.

## What's proved and what's tested

These are proved for any rules that are accepted, down to the vector code and the work that's shared among the cores. Those about sprites hold with any background, or none.

- **The picture is just what the rules say,** in each sprite that `enlarge`, `enlarge_sheet` or `enlarge_atlas` is given. Each place in an enlarged pixel has the color that a rule paints there, in any of its eight orientations, or else the pixel's own. A lone pixel is never painted, and an atlas's gaps are plain blocks.
- **Rules see the right pixels beyond a border.** Where the sprite wraps, they see its far side. Elsewhere they see the background, or the nearest pixel if there's none. They paint the background's color only if the pixel or one of its neighbors in the sprite has it.
- **The three promises at the top hold.** In a tile that wraps around a single column or row, every pixel is next to itself, so none is lone and the third promise protects none. Nor does it protect a pixel that touches a background of its own color.
- **A sprite comes out the same alone, on a sheet or in an atlas,** given the same background. A wrapping tile comes out as it would among its copies. proved.stet states these two, the three promises and the next one.
- **Trimming a sprite doesn't change its shape.** By the default rules, a sprite with a background and no wrap comes out as it would inside a margin of that color. Other rules differ only in places that would take the background's color inside a margin, and keep the pixel's own instead.
- **The default rules never conflict,** and their own kernel paints just what they say.
- **Every conflict is reported, and no false one.** `RuleSet.new` accepts rules that are each valid just when they can never give a place two colors, lone pixels aside. Otherwise it lists every pair that conflicts, with a true example, place and orientations.
- **An atlas is refused just when a frame has a negative size, leaves the image, or shares a pixel with a different frame.** The error names the first frame that's bad by itself or overlaps an earlier one. A sheet is refused just when its sprites don't fill it exactly.
- **A new map has no seams.** Laying it from the new sheet gives exactly the picture that laying the old map and enlarging that, with its wrap, would. `lay_map` puts each cell's tile in its place and orientation.
- **No tile is added needlessly.** Each added tile is used by some cell, and no two tiles with the same source look the same.
- **Old numbers and collision data stay good.** The new sheet begins with the old tiles, each enlarged alone. It's as many tiles across, has as few rows as it needs, and repeats its last tile in spare places. Each map keeps its size and wrap, and each cell keeps its orientation and has a tile whose source is its old one.
- **Maps are refused just for the reasons under Tile maps.** The error names the first bad map and its first mistake, with the cell if one is at fault.

Where the proofs stop:

- They start from rules that have already been read. Reading a rule's text is only tested, and that includes telling a well drawn rule from a badly drawn one. So is that `RuleSet.default` has the same rules as `default_rules`.
- They're about calls that return, so that no call panics is only tested. Indexes and sums that the compiler can't prove safe are checked at run time.
- How the default rules look is only tested: smooth slopes, sharp boxes and checkerboards' insides, and some of each pixel's own color.
- These are only tested too: the wording of errors, which bad rule is blamed, that a conflicting pair is listed only once, which kernel a rule set runs on, the order of added tiles, and the size limit on `enlarge_maps`'s cache. Time and memory were measured by hand.
- The proofs take some definitions as right, and the tests check those from outside. What a rule means and where a pixel's neighbors are is defined in src/drawing.stet, src/view.stet and src/picture.stet. Orientations and wraps are in src/orientation.stet and src/axis.stet. Laid maps and tile numbers are in src/tile_map.stet and src/tiling.stet.

Proving all of that from scratch takes about four minutes on four cores. A project that adds the package spends about as long on its first `stet prove`, which checks the package's inner conditions again, and then caches them.

The tests:

- check the promises on random images, with default, hostile and random rules, with a background and without
- compare the package with a plain enlarger, and with Scale2x and Scale3x on every kind of neighborhood but a lone pixel's
- compare the two kernels on every kind of neighborhood, at borders and on sprites of every width up to 200, and check that they really are two kernels
- compare both kernels with the plain enlarger on pictures that are shared among the cores
- compare sprites, large sheets and an atlas that have a background with the plain enlarger
- compare sheets and atlases with their sprites alone, tiles with a floor of their copies, and trimmed sprites with the same ones in a margin
- read rules with every letter, any spacing and odd characters, and check what each error says
- compare random maps with a plain enlarger that lays them whole, and check them for seams and needless tiles
- check every cell of a map of a million, and every pixel of another
- check every pixel of a sheet of 4096 by 4096

slow/release.sh takes about five minutes, and is run by hand. It proves, releases and runs a program for each of the package's calls, and one for them all, each in a new project that adds the package.
