import ../rules/banks { Banks }
import ../rules/chart { Sounding }

test "the line for the mean of two soundings runs halfway between them" {
  shoal = Sounding(Cell { x: 10, y: 75 }, 40, 1)
  deep = Sounding(Cell { x: 21, y: 75 }, 100, 1)
  survey = Survey.from_soundings([shoal, deep], Banks(1), 1)
  line = at_depth(survey, 70)
  expect line.size > 20
  expect line.all(piece => 15.0 < piece.from.x < 16.0 and 15.0 < piece.to.x < 16.0)
  expect at_depth(survey, 40).is_empty()
}
