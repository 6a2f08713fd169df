import system { FakeLog, FakeStdout }

test "the picture has every pixel of the sheet at all three sizes" {
  var stdout = FakeStdout.new()
  code = with Console = edit stdout, Log = FakeLog.new() { main() }
  expect code == 0
  expect stdout.out.utf8_lossy().count("<rect") == 64 * 16 * (1 + 4 + 9)
}

test "a background smooths the first sprite where it touches its frame" {
  (scale, bumps) = each((Scale.double, 8), (Scale.triple, 24))
  rules = RuleSet.default(scale)
  plain = rules.enlarge_sheet(read_sheet(), sprite_size, sprite_size)
  smoothed = rules.enlarge_sheet(read_sheet(), sprite_size, sprite_size, background: 0)
  var changed = 0
  for at, color in smoothed.pixels {
    changed += Int(at % plain.width < scale.factor * sprite_size and color != plain.pixels[at])
  }

  expect changed == bumps
}
