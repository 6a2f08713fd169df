# Notes

## Open questions about the spec
- **What is a lone pixel?** Here it's one whose color none of the up to eight other pixels around it in its sprite has. A wrapping tile is judged as it looks when it's laid, so a pixel that meets its color across the seam isn't lone. It's kept as a whole block, whatever the rules say, which is more than "never disappears" asks. But a user's own rules can erase an eye that touches an outline of its color diagonally, or any pixel of a tile that wraps around one column or row. The default rules erase neither.
- **What happens after a conflict is reported?** The rule set is refused. Letting the first rule win would break mirroring when a rule conflicts with its own mirror image.
- **What is adjacent?** Diagonal neighbors count, and so do those across the seam of a wrapping tile.
- **Should a box's corner stay sharp where a third color touches it?** Here the default rules may cut it, so two boxes of different colors that meet at a corner come apart. Those nine pixels are the same as the inside of a rounded outline, so keeping the one sharp would leave the other unsmoothed.

## Rules that must always hold
They hold for every rule set that's accepted, and not just the default one.
1. Every output color comes from the source pixel or an adjacent one in the same sprite.
2. Mirroring or turning a sprite before enlarging gives exactly the same result as doing so afterward.
3. A lone pixel, such as an eye, never disappears, even on a sprite's border.
4. Rules that could give one output pixel two colors are always reported, and rules that can't never are.
5. A sprite on a sheet comes out just as it would alone.
6. A wrapping tile comes out just as it would in the middle of a floor of its copies.
7. The default rules give the same picture on their own kernel as they would on the general one.

## Other rules that a user would notice
- Beyond a border that doesn't wrap, rules see the nearest pixel of the sprite again. No palette number is treated as transparent.
- An image has at least one pixel, and a grid's sprites have to fill their sheet exactly.
- A rule is refused if it paints no neighbor's color, or matches only lone pixels.
- Rules that disagree only about lone pixels don't conflict.
- Painting the pixel's own letter reserves that place, so a rule that paints it another color is a conflict.
- In an atlas, pixels outside every frame become plain blocks. Repeated and empty frames are accepted. Frames that leave the image (even empty ones), have a negative size, or differ and overlap, are refused, and the first such frame in the list is blamed.
- The default rules leave the corners of boxes and the ends of straight lines sharp on a background of one color. They leave checkerboards of two colors sharp, and keep some of every pixel's own color.
