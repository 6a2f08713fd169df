// The steps from a picture's definition to the promises.

part of proved

proof fn pixel_has_its_outcome(
  rules: RuleSet,
  source: Image,
  frame: Frame,
  large: Image,
  background: u8?,
  x: Size,
  y: Size,
) {
  spec own_x = x / rules.scale.factor
  spec own_y = y / rules.scale.factor

  require is_enlarged(rules, source, frame, large, background), frame.has(own_x, own_y)

  claim view.is_outcome(
    rules.drawings,
    view_of(source, spot_in(frame, own_x, own_y)).against(background),
    place_of(rules.scale, x, y),
    color_at(large, x, y),
  )

  prove own_x == shrunk(x, rules.scale)
    and own_y == shrunk(y, rules.scale)
    and x < large.width
    and y < large.height
}

// The same, counting from the block of the pixel at (left, top).
proof fn block_has_its_outcome(
  rules: RuleSet,
  sprite: Sprite,
  background: u8?,
  left: Int,
  top: Int,
  x: Size,
  y: Size,
) {
  spec factor = rules.scale.factor
  spec own_x = left + shrunk(x, rules.scale)
  spec own_y = top + shrunk(y, rules.scale)

  require is_enlarged(rules, sprite.source, sprite.frame, sprite.large, background),
    sprite.frame.has(own_x, own_y),
    left >= 0,
    top >= 0

  claim view.is_outcome(
    rules.drawings,
    view_of(sprite.source, spot_in(sprite.frame, own_x, own_y)).against(background),
    place_of(rules.scale, x, y),
    color_at(sprite.large, factor * left + x, factor * top + y),
  )

  pixel_has_its_outcome(
    rules,
    sprite.source,
    sprite.frame,
    sprite.large,
    background,
    factor * left + x,
    factor * top + y,
  )
}

proof fn neighbor_is_copied(
  one: Image,
  from: Frame,
  other: Image,
  to: Frame,
  move: Orientation,
  x: Int,
  y: Int,
  dx: Int,
  dy: Int,
) {
  spec copied = spot_in(to, to.x + x, to.y + y)
  spec original = spot_in(
    from,
    from.x + move.column(x, y, from.width - 1),
    from.y + move.row(x, y, from.height - 1),
  )
  spec from_dx = move.column(dx, dy, 0)
  spec from_dy = move.row(dx, dy, 0)

  require move.fits(from, to), is_copy(one, from, other, to, move, 1)
  require 0 <= x < to.width, 0 <= y < to.height, -1 <= dx <= 1, -1 <= dy <= 1

  claim view_of(other, copied).color(dx, dy) == view_of(one, original).color(from_dx, from_dy)
  claim view_of(other, copied).reaches(dx, dy) == view_of(one, original).reaches(from_dx, from_dy)

  picture.view_has_the_picks(one, original, from_dx, from_dy)
  (near_x, near_y) = (copied.column.pick(dx) - to.x, copied.row.pick(dy) - to.y)
  prove is_copy_at(one, from, other, to, move, 1, near_x, near_y)
  prove original.column.pick(from_dx) == from.x + move.column(near_x, near_y, from.width - 1)
  prove original.row.pick(from_dy) == from.y + move.row(near_x, near_y, from.height - 1)
}

proof fn pixel_is_copied(
  rules: RuleSet,
  one: Sprite,
  other: Sprite,
  background: u8?,
  move: Orientation,
  x: Int,
  y: Int,
) {
  spec scale = rules.scale
  spec factor = rules.scale.factor
  spec from = one.frame
  spec to = other.frame

  require is_enlarged(rules, one.source, from, one.large, background),
    is_enlarged(rules, other.source, to, other.large, background)
  require move.fits(from, to), is_copy(one.source, from, other.source, to, move, 1)
  require 0 <= x < factor * to.width, 0 <= y < factor * to.height

  claim is_copy_at(one.large, from, other.large, to, move, factor, x, y)

  (from_x, from_y) =
    (move.column(x, y, factor * from.width - 1), move.row(x, y, factor * from.height - 1))

  place_is_turned(scale, move, from.width, from.height, x, y, from_x, from_y)
  block_has_its_outcome(rules, one, background, from.x, from.y, from_x, from_y)
  block_has_its_outcome(rules, other, background, to.x, to.y, x, y)
  original_pixels = view_of(
    one.source,
    spot_in(from, from.x + shrunk(from_x, scale), from.y + shrunk(from_y, scale)),
  )
  copied_pixels =
    view_of(other.source, spot_in(to, to.x + shrunk(x, scale), to.y + shrunk(y, scale)))
  (original, copied) = (original_pixels.against(background), copied_pixels.against(background))
  prove every dx in -1..2 {
    every dy in -1..2 {
      copied.color(dx, dy) == original.color(move.column(dx, dy, 0), move.row(dx, dy, 0))
        and copied.reaches(dx, dy) == original.reaches(move.column(dx, dy, 0), move.row(dx, dy, 0))
    }
  } by {
    neighbor_is_copied(
      one.source,
      from,
      other.source,
      to,
      move,
      shrunk(x, scale),
      shrunk(y, scale),
      dx,
      dy,
    )
    view.background_replaces_stand_ins(copied_pixels, background, dx, dy)
    view.background_replaces_stand_ins(
      original_pixels,
      background,
      move.column(dx, dy, 0),
      move.row(dx, dy, 0),
    )
  }

  view_is_turned(original, copied, move)
  color = color_at(one.large, factor * from.x + from_x, factor * from.y + from_y)
  view.outcome_turns_too(rules.drawings, move, original, copied, place_of(scale, x, y), color)
}

// Along one axis, a tile's neighbors are those of its middle copy.
proof fn middle_copy_has_the_span(
  length: Int,
  wraps: Bool,
  tile: Int,
  floor: Int,
  at: Int,
  step: Int,
) {
  spec own = picture.span_in(tile, length, wraps, tile + at)
  spec laid = picture.span_in(
    floor,
    if wraps { 3 * length } else { length },
    false,
    floor + at + if wraps { length } else { 0 },
  )

  require 0 <= at < length

  claim own.has_before == laid.has_before and own.has_after == laid.has_after
  claim 0 <= laid.pick(step) - floor < if wraps { 3 * length } else { length }
  claim own.pick(step) == tile + (laid.pick(step) - floor) % length
}

proof fn floor_has_the_view(source: Image, tile: Frame, laid: Image, floor: Frame, x: Int, y: Int) {
  spec own = spot_in(tile, tile.x + x, tile.y + y)
  spec middle_x = floor.x + if tile.wrap.across { tile.width } else { 0 }
  spec middle_y = floor.y + if tile.wrap.down { tile.height } else { 0 }
  spec middle = spot_in(floor, middle_x + x, middle_y + y)

  require is_floor(source, tile, laid, floor), 0 <= x < tile.width, 0 <= y < tile.height

  claim view_of(source, own) == view_of(laid, middle)

  middle_copy_has_the_span(tile.height, tile.wrap.down, tile.y, floor.y, y, 0)
  prove every cell in 0..9 {
    view_of(source, own).colors[cell] == view_of(laid, middle).colors[cell]
  } by {
    (dx, dy) = (cell % 3 - 1, cell / 3 - 1)
    picture.view_has_the_picks(source, own, dx, dy)
    picture.view_has_the_picks(laid, middle, dx, dy)
    middle_copy_has_the_span(tile.width, tile.wrap.across, tile.x, floor.x, x, dx)
  }
}

proof fn margin_has_the_view(
  trimmed: Sprite,
  background: u8,
  untrimmed: Sprite,
  left: Int,
  top: Int,
  x: Int,
  y: Int,
) {
  spec frame = trimmed.frame
  spec alone = spot_in(frame, frame.x + x, frame.y + y)
  spec inside = spot_in(untrimmed.frame, left + x, top + y)
  spec seen = view_of(trimmed.source, alone).against(background)

  require is_in_margin(trimmed, background, untrimmed, left, top)
  require 0 <= x < frame.width, 0 <= y < frame.height

  claim seen.colors == view_of(untrimmed.source, inside).colors
  claim view_of(untrimmed.source, inside).is_surrounded()
}

proof fn there_is_one_enlargement(
  rules: RuleSet,
  source: Image,
  wrap: Wrap,
  one: Image,
  other: Image,
) {
  spec frame = whole_frame(source, wrap)

  require rules.has_enlarged(source, frame, one, none),
    rules.has_enlarged(source, frame, other, none)

  claim one == other

  copies_are_enlarged_alike(
    rules,
    Sprite { source, frame, large: one },
    Sprite { source, frame, large: other },
    none,
    :as_drawn,
  )
  image.same_colors_are_equal(one, other)
}
