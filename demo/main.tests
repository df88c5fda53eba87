import system { FakeLog, FakeStdout }

test "the picture falls without either nail" {
  var stdout = FakeStdout.new()
  code = with Console = edit stdout, Log = FakeLog.new() { main() }
  expect code == 0
  expect stdout.out.utf8_lossy().lines() == [
    "Wound as left right left⁻¹ right⁻¹, the picture hangs.",
    "Without the left nail, it falls.",
    "Without the right nail, it falls.",
    "right left⁻¹ right⁻¹ left is the same loop.",
    "left right right right left⁻¹ is left right left⁻¹, 3 times.",
    "[left left, right right, left right] can make left right left⁻¹ right⁻¹.",
    "[left left, right right, left right] can't make left right right right left⁻¹.",
  ]
}
