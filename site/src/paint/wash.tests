import ../rules/banks { Banks }
import ../rules/chart { Sounding }

test "water that's exactly as deep as the draft is safe, and any less is marked" {
  sounding = Sounding(Cell { x: 20, y: 75 }, 50, 1)
  survey = Survey.from_soundings([sounding], Banks(1), 1)
  expect hatching(survey, 50).is_empty() and not hatching(survey, 51).is_empty()
  ([safe_red, _, safe_blue], [risky_red, _, risky_blue]) = (color_of(50, 50), color_of(49, 50))
  expect safe_blue > safe_red and risky_red > risky_blue
}
