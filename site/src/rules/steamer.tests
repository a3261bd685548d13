import ./banks { RiverNumber }
import ./grid { Row }
import ./marks { course_through, down_the_middle }
import ./trips { TripNumber }

test "the hull covers five cells each way, without the corners" {
  bow = Cell { x: 10, y: 10 }
  picture = List.filled_by(7, y => {
    List
      .filled_by(7, x => if is_under_hull(Cell { x: 7 + x, y: 7 + y }, bow) { "#" } else { "." })
      .join("")
  })

  expect picture.join(" ") == "....... ..###.. .#####. .#####. .#####. ..###.. ......."
}

test "a full load gets down the channel" (number: RiverNumber, trip: TripNumber) {
  river = River(number, trip)
  expect run(river, channel_course(river), :full) == :arrived
}

test "steering for the shore grounds a heavy load before a light one" {
  river = River(1, 1)
  course = course_through([(berth.x, 0)], river.banks)
  :aground(light_step, _) = run(river, course, :light) else panic("she should ground")
  :aground(full_step, _) = run(river, course, :full) else panic("she should ground")
  expect 0 < full_step < light_step
}

test "steering blind down the middle is a gamble when light, and hopeless when full" {
  rivers = List.filled_by(100, i => River(i + 1, 1))
  arrivals = Load.all.map(load => {
    rivers.count(river => {
      course = course_through(down_the_middle(berth.x, river.banks), river.banks)
      run(river, course, load) == :arrived
    })
  })

  expect 25 <= arrivals[Int(Load.light)] <= 75
  expect arrivals[Int(Load.full)] <= 2
}

test "exactly as much water as a load needs is enough" {
  expect [0, 29, 30, 49, 50, 69, 70, 89, 90, 180].map(water => most_bales(water))
    == [0, 0, 40, 40, 80, 80, 130, 130, 200, 200]
}

type RowsAstray = Int where -12 <= it <= 12

test "a course's least water tells which loads get through" (
  number: RiverNumber,
  trip: TripNumber,
  astray: RowsAstray,
) {
  river = River(number, trip)
  var marks = List<(Int, Int)>()
  for x in berth.x + 14..=port_column by 12 { marks.push((x, river.channel.row_at(x) + astray)) }
  course = course_through(marks, river.banks)
  arrivals = Load.all.filter(load => run(river, course, load) == :arrived)
  expect most_bales(least_water(river, course)) == (arrivals.last()?.bales else 0)
}

test "a course that brushes the shore has no water, though she'd ground before that" {
  river = River(1, 1)
  course = course_through([(berth.x, 0)], river.banks)
  expect least_water(river, course) == 0
}

type Downstream = Int where berth.x <= it <= port_column

// The cross and the flotsam are drawn there, in saved seasons too.
test "she strikes the shoal cell that's furthest upstream, and then furthest north" (
  number: RiverNumber,
  load: Load,
  mark: (Downstream, Row),
) {
  river = River(number, 1)
  course = course_through([(mark.0, mark.1)], river.banks)
  :aground(step, shoal) = run(river, course, load) else return
  bow = course.cells[step]
  around = List.filled_by(25, i => Cell { x: bow.x - 2 + i % 5, y: bow.y - 2 + i / 5 })
  too_shallow = around.filter(it => is_under_hull(it, bow) and river.depth_at(it) < load.draft)
  expect too_shallow.min_by(it => (it.x, it.y)) == shoal
}
