# enlarger

A Stet package that doubles or triples pixel art with smooth diagonals, using only colors that were already there. Pixels are palette numbers from 0 to 255. Whatever rules you give it:

- Every output color comes from the source pixel or an adjacent one in the same sprite.
- Mirroring or turning before enlarging gives exactly the same result as doing so afterward.
- A lone pixel, such as an eye, is kept as a whole block. A pixel is lone if nothing next to it has its color, even diagonally or across a tile's seam.

Add it to your project with `stet add DIR art/enlarger`, where DIR is this folder.

```stet
import art/enlarger { Image, RuleSet }

fn main() {
  sprite = Image.new(4, 4, [0, 0, 0, 0, 0, 1, 0, 0, 0, 0, 1, 0, 0, 0, 0, 0])
  rules = RuleSet.default(:double)  // Make this once, and use it for every sprite.
  large = rules.enlarge(sprite)
  for y in 0..large.height { Console.print(large.row(y).map(color => "{color}").join("")) }
}
```

| Call | What it enlarges |
|-|-|
| `rules.enlarge(image)` | One sprite. |
| `rules.enlarge(image, :both)` | A tile that wraps. The other choices are `:horizontal` and `:vertical`. |
| `rules.enlarge_sheet(image, 16, 16)` | A grid of sprites of that width and height, each as if it were alone. A wrap may follow. |
| `rules.enlarge_atlas(image, frames)` | A sheet with gaps or mixed sizes. Each `Frame { x, y, width, height }` is a sprite, and may have its own `wrap`. |

demo/main.stet draws a sheet at all three sizes. To see it, build and run it, and open the picture in a browser:

    stet build demo/main.stet -o tmp/demo
    tmp/demo > tmp/demo.svg

## Writing rules

Draw a rule once, and it applies in all its rotations and mirror images. This one is the classic Scale2x, which also rounds square corners. The default rules leave those sharp on a background of one color.

```stet
import art/enlarger { Image, Rule, RuleSet }

fn main() {
  // . a .
  // a o A   becomes   a .
  // . A .             . .
  corner = Rule { name: "corner", pattern: ".a. aoA .A.", paint: "a. .." }
  rules = RuleSet.new(:double, enlarger.default_rules(:double) + [corner])
  large = rules.enlarge(Image.new(3, 3, [0, 0, 0, 0, 1, 1, 0, 1, 1]))
  for y in 0..large.height { Console.print(large.row(y).map(color => "{color}").join("")) }
}
```

- `pattern` is the 3 by 3 neighborhood, with the pixel in the middle. Equal small letters are one color, and different ones are different colors. A capital is any color but its small letter's, and a dot is any color.
- `paint` is the enlarged pixel: 2 by 2 for `:double`, or 3 by 3 for `:triple`. A small letter paints that color, and a dot leaves the place to other rules. A place that no rule paints keeps the pixel's color.
- `rank: :higher` or `rank: :lower` makes a rule apply only if each neighbor's color that it paints has a higher, or lower, palette number than the pixel's. It breaks ties where two colors would cut into each other. The default rules let the higher number win, so number transparency 0 and outlines last.

Rules have no order. If two of them, or two orientations of one, could paint a place in different colors, `RuleSet.new` fails with `:conflicts`. That lists each such pair of rules with an example:

    "mine" (as drawn) and "mine" (mirrored and turned left) disagree about column 0, row 0 for the pixels 202 122 222

## Speed

Rows are compared with vector instructions, and the answers are packed into bits, so that each condition is tested for 512 pixels at once. The default rules have a kernel of their own, which also shares a result of 1.5 MB or more among the cores. Any other rules, even the defaults with one added or renamed, run on a general kernel and one core, and take about five times as long, or more in an atlas.

With the default rules, bench/main.stet measured these times on four cores of a Xeon with AVX-512. With only AVX2 they're up to twice as long.

| Source | Doubled | Tripled |
|-|-|-|
| One sprite of 16 by 16 | 0.26 µs | 0.34 µs |
| A sheet of 512 by 512 | 0.10 ms | 0.18 ms |
| A sheet of 4096 by 4096 | 8 ms | 15 ms |

bench/game/main.stet doubles and triples a whole game's sprites, sheets, tiles, atlases and backgrounds, about 83 million pixels, in 0.1 to 0.2 s.

`RuleSet.new` compares every pair of rules, so twice as many take four times as long. A table of 256 rules took 0.07 s when each painted one place, and 4 s when each painted all nine.

## What's proved and what's tested

These are proved for any rules that are accepted, on both kernels, down to the vector code and the bands that are shared among the cores:

- **The picture is just what the rules say.** In each sprite that `enlarge`, `enlarge_sheet` or `enlarge_atlas` is given, a place has the color of any rule that paints it, in any of the eight orientations, or else the pixel's own. A lone pixel is never painted. Rules see only the sprite's own pixels: the nearest one beyond a border, or the far side's where it wraps. An atlas's gaps are plain blocks.
- **The three promises at the top,** which follow from that. So do two more: a sprite comes out the same alone, on a sheet or in an atlas, and a tile comes out as it would among its copies. proved.stet states all five.
- **The default rules' kernel is their table.** The proof reads the marks in src/defaults.stet, and shows that those rules never conflict.
- **`RuleSet.new` accepts usable rules just when they never give a place two colors,** leaving out lone pixels. Otherwise it lists every pair that conflicts, and each entry's orientations, place and example are true.
- **An atlas is refused just when a frame leaves the image, or two differ and share a pixel.** The first such frame in the list is the one that's blamed. A sheet is refused just when its sprites don't fill it.

Where the proofs stop:

- They start from a rule's marks, once those have been read. Reading them from its text, and so refusing a badly drawn rule, is only tested. So is that `RuleSet.default` has the marks of `default_rules`.
- They're about calls that return. Indexes and sums that the compiler can't prove safe are checked at run time, and that none of those checks fails is only tested.
- That a pair is listed only once in a report, which bad rule is blamed, the wording of errors, and which kernel a rule set runs on are only tested. So is how the default rules look: smooth slopes, sharp boxes, and some of each pixel's own color.
- What a rule means, and where a pixel's neighbors are, is defined in src/drawing.stet, src/view.stet and src/picture.stet, along with the tables of orientations in src/grid.stet and of wraps in src/axis.stet. The proofs take those as right, and the tests check them from outside.

Proving all of that from scratch takes about four minutes on four cores. A project that adds the package spends about as long on its first `stet prove`, which checks the package's inner conditions again, and then caches them.

The tests:

- check the promises on random images, with default, hostile and random rules
- compare the package with a plain enlarger, and with Scale2x and Scale3x on every kind of neighborhood but a lone pixel's
- compare the two kernels on every kind of neighborhood, at borders and on sprites of every width up to 200, and check that they really are two kernels
- compare both kernels with the plain enlarger on pictures that are shared among the cores
- compare sheets and atlases with their sprites alone, and tiles with a floor of their copies
- read rules with every letter, any spacing and odd characters, and check what each error says
- check every pixel of a sheet of 4096 by 4096
