import ./banks { RiverNumber }
import ./sand { TripNumber }

fn course_along_the_middle(river: River) -> Track {
  var course = Track(berth)
  for x in berth.x + 1..=port_column { course.step_to(Cell { x, y: river.banks.middle.row_at(x) }) }
  course
}

test "the hull covers five cells each way, without the corners" {
  bow = Cell { x: 10, y: 10 }
  picture = List.filled_by(7, y => {
    List
      .filled_by(7, x => if is_under_hull(Cell { x: 7 + x, y: 7 + y }, bow) { "#" } else { "." })
      .join("")
  })

  expect picture.join(" ") == "....... ..###.. .#####. .#####. .#####. ..###.. ......."
}

test "a full load gets down the channel" (number: RiverNumber, trip: TripNumber) {
  river = River(number, trip)
  expect run(river, channel_course(river), :full) == :arrived
}

test "steering for the shore grounds a heavy load before a light one" {
  river = River(1, 1)
  var course = Track(berth)
  course.extend_toward(Cell { x: berth.x, y: 0 }, river.banks, 1000)
  :aground(light_step, _) = run(river, course, :light) else panic("she should ground")
  :aground(full_step, _) = run(river, course, :full) else panic("she should ground")
  expect 0 < full_step < light_step
}

test "steering blind down the middle is a gamble when light, and hopeless when full" {
  rivers = List.filled_by(100, i => River(i + 1, 1))
  arrivals = Load.all.map(load => {
    rivers.count(river => run(river, course_along_the_middle(river), load) == :arrived)
  })

  expect 25 <= arrivals[Int(Load.light)] <= 75
  expect arrivals[Int(Load.full)] <= 2
}
