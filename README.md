# enlarger

A Stet package that doubles or triples pixel art with smooth diagonals, using only colors that were already there. Pixels are palette numbers from 0 to 255. Whatever rules you give it:

- Every output color comes from the source pixel or an adjacent one in the same sprite.
- Mirroring or turning before enlarging gives exactly the same result as doing so afterward.
- A lone pixel, such as an eye, is kept as a whole block.

Add it to your project with `stet add DIR art/enlarger`, where DIR is this folder.

```stet
import art/enlarger { Image, RuleSet }

fn main() {
  sprite = Image.new(4, 4, [0, 0, 0, 0, 0, 1, 0, 0, 0, 0, 1, 0, 0, 0, 0, 0])
  rules = RuleSet.default(:double)  // Make this once, and use it for every sprite.
  large = rules.enlarge(sprite)
  for y in 0..large.height { Console.print(large.row(y).map(color => "{color}").join("")) }
}
```

| Call | What it enlarges |
|-|-|
| `rules.enlarge(image)` | One sprite. |
| `rules.enlarge(image, :both)` | A tile that wraps. The other choices are `:horizontal` and `:vertical`. |
| `rules.enlarge_sheet(image, 16, 16)` | A grid of sprites of that width and height, each as if it were alone. A wrap may follow. |
| `rules.enlarge_atlas(image, frames)` | A sheet with gaps or mixed sizes. Each `Frame { x, y, width, height }` is a sprite, and may have its own `wrap`. |

demo/main.stet draws a sheet at all three sizes. To see it, build and run it, and open the picture in a browser:

    stet build demo/main.stet -o tmp/demo
    tmp/demo > tmp/demo.svg

## Writing rules

Draw a rule once, and it applies in all its rotations and mirror images. This one is the classic Scale2x, which also rounds the square corners that the default rules leave sharp.

```stet
import art/enlarger { Image, Rule, RuleSet }

fn main() {
  // . a .
  // a o A   becomes   a .
  // . A .             . .
  corner = Rule { name: "corner", pattern: ".a. aoA .A.", paint: "a. .." }
  rules = RuleSet.new(:double, enlarger.default_rules(:double) + [corner])
  large = rules.enlarge(Image.new(3, 3, [0, 0, 0, 0, 1, 1, 0, 1, 1]))
  for y in 0..large.height { Console.print(large.row(y).map(color => "{color}").join("")) }
}
```

- `pattern` is the 3 by 3 neighborhood, with the pixel in the middle. Equal small letters are one color, and different ones are different colors. A capital is any color but its small letter's, and a dot is any color.
- `paint` is the enlarged pixel: 2 by 2 for `:double`, or 3 by 3 for `:triple`. A small letter paints that color, and a dot leaves the place to other rules. A place that no rule paints keeps the pixel's color.
- `rank: :higher` or `rank: :lower` makes a rule apply only if each neighbor's color that it paints has a higher, or lower, palette number than the pixel's. It breaks ties where two colors would cut into each other. The default rules let the higher number win, so number transparency 0 and outlines last.

Rules have no order. If two of them, or two orientations of one, could paint a place in different colors, `RuleSet.new` fails with `:conflicts`. That lists each such pair of rules with an example:

    "mine" (as drawn) and "mine" (mirrored and turned left) disagree about column 0, row 0 for the pixels 202 122 222

## Speed

Rows are compared with vector instructions, and the answers are packed into bits, so that each condition is tested for 512 pixels at once. The default rules have a kernel of their own, which also shares a result of 1.5 MB or more among the cores. Any other rules, even the defaults with one added or renamed, run on a general kernel and one core, and take about five times as long, or more in an atlas.

With the default rules, bench/main.stet measured these times on four cores of a Xeon with AVX-512. With only AVX2 they're up to twice as long.

| Source | Doubled | Tripled |
|-|-|-|
| One sprite of 16 by 16 | 0.26 µs | 0.34 µs |
| A sheet of 512 by 512 | 0.10 ms | 0.18 ms |
| A sheet of 4096 by 4096 | 8 ms | 15 ms |

bench/game/main.stet doubles and triples a whole game's sprites, sheets, tiles, atlases and backgrounds, about 83 million pixels, in 0.1 to 0.2 s.

## What's proved and what's tested

Proved, for calls that return:

- The conflict search finds a conflict between two expanded rules exactly when, for some pixel that isn't lone, they paint one place in two colors. If it finds none in a set, no pair in the set has one. Reading and expanding the drawings, and the example in the report, are only tested.
- The row or column that's chosen to lie beyond a sprite's border is in that sprite, is the border's own or one that touches it, and is chosen alike at both ends. Copying the pixels from there is only tested. The default rules' kernel uses that choice only where a tile wraps vertically, so its other borders are only tested.

The vector code is only tested, and so are the three promises at the top. Its indexes and sums are checked at run time. The tests:

- check those promises on random images, with default, hostile and random rules
- compare the package with a plain enlarger, and with Scale2x and Scale3x on every kind of neighborhood but a lone pixel's
- compare the two kernels on every kind of neighborhood, at borders, on sprites of every width up to 200, and on pictures that are shared among the cores
- compare sheets and atlases with their sprites alone, and tiles with a floor of their copies
- check every pixel of a sheet of 4096 by 4096
