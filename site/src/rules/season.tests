import ./grid { Column, berth }
import ./steamer { channel_course }

// Every river is straight around the berth, so this is on the water.
fn across(x: Column, from_y: Int, to_y: Int) -> Track {
  var track = Track(Cell { x, y: from_y })
  track.extend_toward(Cell { x, y: to_y }, Banks(1), 9999)
  track
}

fn Season.sail_the_channel(edit self, load: Load) -> Bool {
  @sail(channel_course(River(@number, @trip())), load)
}

test "the rowboat sounds every fifth cell, and spends its line" {
  var season = Season(1)
  expect season.row(across(30, 60, 72))
  expect season.soundings.map(sounding => sounding.cell.y) == [62, 67, 72]
  expect (season.line_left(), season.launches_left) == (840, 3)
}

test "once the launches are gone, the rowboat can only carry on from where it is" {
  var season = Season(1)
  for x in 20..24 { expect season.row(across(x, 60, 65)) }
  expect not season.row(across(24, 60, 65))
  expect season.row(across(23, 65, 70))
}

test "the last yard of line can be used, and no more" {
  var season = Season(1)
  for _ in 0..3 {
    expect season.row(across(20, 60, 90)) and season.row(across(20, 90, 60))
  }

  expect season.line_left() == 0 and not season.can_row()
  expect not season.row(across(20, 60, 61))
}

test "the rowboat can't stay still, or go on land" {
  var season = Season(1)
  ashore = Track.through([Cell { x: 9, y: 0 }, Cell { x: 9, y: 1 }]) else panic("they touch")
  expect not season.row(Track(berth)) and not season.row(ashore)
}

test "a new trip brings a new line, and stamps its soundings with its own number" {
  var season = Season(1)
  expect season.row(across(45, 78, 80))
  expect season.sail_the_channel(:fair)
  expect (season.trip(), season.line_left(), season.launches_left) == (2, 900, 4)
  expect season.row(across(45, 78, 80))
  [first, second] = season.soundings else panic("there should be two")
  expect (first.trip, second.trip) == (1, 2)
  expect first.cell == second.cell and first.depth != second.depth
}

test "the season ends after six trips, and only then shows the river" {
  var season = Season(1)
  expect not season.sail(across(berth.x, berth.y, 80), :light)
  for _ in 0..6 {
    expect season.revealed_river(1) is none
    expect season.sail_the_channel(:full)
  }

  expect season.voyages.sum(voyage => voyage.bales_landed()) == 1200
  expect season.revealed_river(3)?.channel == River(1, 3).channel
  expect not season.sail_the_channel(:full) and not season.row(across(20, 60, 65))
}

// A plain pilot, who sounds across the river four times, and steers for the deepest water found.
fn arrives_by_sounding(number: RiverNumber, load: Load) -> Bool {
  var season = Season(number), course = Track(berth)
  for x in [58, 102, 146, 190] {
    middle = season.banks.middle.row_at(x)
    var line = Track(Cell { x, y: middle - 20 })
    line.extend_toward(Cell { x, y: middle + 20 }, season.banks, season.line_left())
    expect season.row(line)
    deepest = season.soundings.filter(it => it.cell.x == x).max_by(it => it.depth)
    course.extend_toward(deepest?.cell else panic("it was just sounded"), season.banks, 9999)
  }

  course.extend_toward(Cell { x: 226, y: season.banks.middle.row_at(226) }, season.banks, 9999)
  expect season.sail(course, load)
  season.voyages[0].outcome == :arrived
}

test "one trip's soundings usually get a light load through, and seldom a full one" {
  numbers = List.filled_by(100, i => i + 1)
  expect numbers.count(number => arrives_by_sounding(number, :light)) >= 90
  expect 10 <= numbers.count(number => arrives_by_sounding(number, :full)) <= 45
}
