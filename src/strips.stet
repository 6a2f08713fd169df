// Both kernels work down a sheet a strip at a time. A strip is a few rows of one row of sprites.

import ./image { Length }

// Strips of about this many pixels stay in the cache. A wide image still gets several rows in each,
// since the two extra rows of every strip are overhead. These only affect speed, so either kernel
// could be given its own.
const strip_pixels = 4096
const min_strip_rows = 8

// The rows for each strip of a sheet this wide, if its sprites have that many.
pub inline fn wanted_rows(width: Length) -> Length { max(strip_pixels / width, min_strip_rows) }
