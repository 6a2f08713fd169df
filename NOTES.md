# Notes

## Open questions about the spec
None.

## Rules that must always hold
They hold for every rule set that's accepted, unless they name the default one. Those about sprites hold with any background, or none, and a laid map counts as one sprite.
1. Every output color comes from the source pixel or an adjacent one in the same sprite. Diagonal neighbors are adjacent, and so are those across the seam of a wrapping tile.
2. Mirroring or turning a sprite before enlarging gives exactly the same result as doing so afterward.
3. A lone pixel, such as an eye, never disappears, even on a sprite's border.
4. Rules that could give one output pixel two colors are always refused, and no others are reported as conflicts. A lone pixel is never painted, so rules can't conflict over one.
5. With the same background, a sprite comes out the same alone, on a sheet or in an atlas.
6. A wrapping tile comes out just as it would in the middle of a floor of its copies.
7. With the default rules and a background, a sprite that doesn't wrap comes out exactly as it would inside a margin of that color, cut back to its frame.
8. The default rules give the same picture on their own kernel as they would on the general one.
9. Laying a new map from the new sheet gives exactly the picture that laying the old map and enlarging that, with its wrap, would.
10. No tile is added needlessly: each is used by some cell, and no two tiles with the same source look the same.
11. A program that adds the package can be proved and released, whichever of the package's calls it uses.

## Other rules that a user would notice
- An image has at least one pixel. No palette number is treated as transparent, and a background may be any of them.
- A rule is refused if it paints no neighbor's color, or matches only lone pixels.
- Painting the pixel's own letter reserves that place, so a rule that paints it another color is a conflict.
- A rank is judged against the background's number as it is against a neighbor's. A rule that can't paint the background's color still paints its other places.
- An atlas may repeat a frame, or have an empty one, though that too has to be inside the image.
- Every slot on a sheet that's passed in counts as a tile, even one that was spare when the sheet was made.
- Added tiles are first used map by map, in reading order.
- A map's size is checked first, then its count of cells, and then each cell in reading order. A cell that has both a missing tile and a bad turn is blamed for its tile. Errors count maps, columns and rows from 0.
