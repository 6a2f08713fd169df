# Notes

## Open questions about the spec
None.

## Rules that must always hold
They hold for every rule set that's accepted, and not just the default one. Those about sprites hold with any background, or none.
1. Every output color comes from the source pixel or an adjacent one in the same sprite.
2. Mirroring or turning a sprite before enlarging gives exactly the same result as doing so afterward.
3. A lone pixel, such as an eye, never disappears, even on a sprite's border.
4. Rules that could give one output pixel two colors are always reported, and rules that can't never are.
5. With the same background, a sprite comes out the same alone, on a sheet or in an atlas.
6. A wrapping tile comes out just as it would in the middle of a floor of its copies.
7. The default rules give the same picture on their own kernel as they would on the general one.
8. Laying a new map from the new sheet gives exactly the picture that laying the old map and enlarging that, with its wrap, would. A laid map counts as one sprite, here and in the rules above, and maps never see each other.
9. No tile is added needlessly: each is used by some cell, and no two tiles with the same source look the same.
10. With the default rules and a background, a sprite that doesn't wrap comes out exactly as it would inside a margin of that color, cut back to its frame.
11. A program that adds the package can be proved and released, whichever of the package's calls it uses.

## Other rules that a user would notice
- A pixel is lone if none of the up to eight other pixels around it in its sprite has its color. A wrapping tile or map is judged as it looks among its copies, so a pixel that meets its color across the seam isn't lone. Nor is a pixel that has the background's color and lies on a border that doesn't wrap. A lone pixel is kept as a whole block, whatever the rules say. A user's own rules can erase an eye that touches an outline of its color diagonally, or any pixel of a tile that wraps around one column or row. The default rules erase neither.
- Diagonal neighbors are adjacent, and so are those across the seam of a wrapping tile or map.
- A rule set with a conflict is refused. Letting the first rule win would break mirroring when a rule conflicts with its own mirror image.
- A sprite, a sheet or an atlas may be given a background, which is any one palette number and serves the whole call. There's none unless it's given, and tile maps don't take one.
- Beyond a border that doesn't wrap, diagonals included, rules see the background, whatever is drawn next to the sprite. With no background, they see the nearest pixel of the sprite again. No palette number is treated as transparent.
- A rule paints the background's color only if one of the pixel's neighbors in the sprite has it. Otherwise those places keep the pixel's own color, and the rule still paints its others. So the README's "corner" leaves a sprite of one color square, though it would round it inside a margin.
- An image has at least one pixel, and a grid's sprites have to fill their sheet exactly.
- A rule is refused if it paints no neighbor's color, or matches only lone pixels.
- Rules that disagree only about lone pixels don't conflict.
- Painting the pixel's own letter reserves that place, so a rule that paints it another color is a conflict.
- In an atlas, pixels outside every frame become plain blocks. Repeated and empty frames are accepted. Frames that leave the image (even empty ones), have a negative size, or differ and overlap, are refused, and the first such frame in the list is blamed.
- The default rules leave the corners of boxes and the ends of straight lines sharp on a background of one color. They keep some of every pixel's own color.
- The default rules leave the inside of a checkerboard of two colors sharp, but not always its corners. With background 0, "1010 0101 1010 0101" has two corners smoothed, just as inside a margin of 0.
- The default rules may cut a box's corner where a third color touches it, so two boxes of different colors that meet at a corner come apart. Those nine pixels are the same as the inside of a rounded outline.
- A new sheet begins with all the old tiles, used or not, each enlarged alone with no wrap. It's as many tiles across as the old one, has as few rows as it needs, and repeats its last tile in any spare places.
- Every place on a sheet that's passed in counts as a tile, even one that was spare when the sheet was made.
- A cell's look is its part of the enlarged laid map, with its orientation undone. The cell keeps its number if that's its tile enlarged alone. Otherwise it gets an added tile, which it shares with just the cells that have its source tile and its look, in any map.
- Added tiles are numbered after the old ones in order of first use: map by map, in reading order. Each map keeps its size and wrap, and each cell its orientation.
- A cell that's mirrored and turned is mirrored first, left to right.
- Laying and enlarging refuse, in this order, tiles that don't fill the sheet, and then map by map: fewer than one column or row, a count of cells other than columns times rows, and the first cell that names a missing tile or gives a quarter turn to a tile that isn't square. A cell that does both is blamed for its missing tile. Maps, columns and rows are counted from 0.
- A map of a million cells is enlarged in seconds, and in far less memory than its laid picture would take. A huge map whose cells nearly all look different is enlarged all the same, and may need memory in proportion to its new sheet.
