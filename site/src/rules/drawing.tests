import ./banks { RiverNumber }
import ./grid { Row, columns }
import ./steamer { channel_course }
import ./trips { TripNumber }

type Stride = Int where 1 <= it <= 6
type Shake = Int where -1 <= it <= 1

// How far the pointer goes between its events, and how far it strays. The pattern repeats.
type Hand = List<(Stride, Shake)> where it.size >= 1

fn carries_a_full_load(course: Track, river: River) -> Bool {
  is_whole_course(course) and run(river, course, :full) == :arrived
}

test "a steady drag gets a full load down any river" (number: RiverNumber, trip: TripNumber) {
  river = River(number, trip)
  expect carries_a_full_load(drag_down_the_channel(river), river)
}

test "so does a shaky and uneven one" (number: RiverNumber, trip: TripNumber, hand: Hand) {
  river = River(number, trip)
  var course = begin_leg(Track(berth), berth, river.banks) else panic("it isn't finished")
  var x = berth.x, events = 0
  while x < port_column {
    (stride, shake) = hand[events % hand.size]
    x += stride
    events += 1
    course = pull_course(course, Cell { x, y: river.channel.row_at(x) + shake }, river.banks)
  }

  expect carries_a_full_load(course, river)
}

test "so do legs marked by the keys, which only reach every second row" (
  number: RiverNumber,
  trip: TripNumber,
) {
  river = River(number, trip)
  var course = Track(berth)
  for x in berth.x + 4..port_column + 4 by 4 {
    y = berth.y + (river.channel.row_at(x) - berth.y) / 2 * 2
    course = begin_leg(course, Cell { x, y }, river.banks) else panic("it isn't finished")
  }

  expect carries_a_full_load(course, river)
}

test "a course that's drawn along either shore still reaches the port" (number: RiverNumber) {
  (banks, y) = (Banks(number), each(0, 149))
  var course = Track(berth)
  for x in 0..columns by 3 { course = pull_course(course, Cell { x, y }, banks) }
  expect is_whole_course(course)
}

// The course down the channel, as far as this column.
fn channel_to(x: Column, river: River) -> Track {
  Track.through(channel_course(river).cells[..=x - berth.x]) else panic("it's part of a track")
}

test "a last flick toward the town doesn't ground her after she's reached the buoys" {
  river = River(1, 1)
  course = pull_course(channel_to(225, river), Cell { x: 230, y: 110 }, river.banks)
  expect carries_a_full_load(course, river)
}

test "a mark on the buoys finishes a course that's just short of them" {
  river = River(1, 1)
  buoy = channel_course(river).end()
  course = begin_leg(channel_to(224, river), buoy, river.banks) else panic("it isn't finished")
  expect course.end() == buoy
}

test "however near the buoys a course ends, a mark on or past them finishes it" (
  number: RiverNumber,
  trip: TripNumber,
) {
  river = River(number, trip)
  for short in 1..=12 {
    course = channel_to(port_column - short, river)
    for x in port_column..port_column + 4 {
      for y in course.end().y - 4..=course.end().y + 4 {
        leg = begin_leg(course, Cell { x, y }, river.banks) else panic("it isn't finished")
        expect is_whole_course(leg) and leg.cells.starts_with(course.cells)
      }
    }
  }
}

// She's painted from 15 cells behind the berth to 4 ahead of it, and 5 across.
type AlongHer = Int where -15 <= it <= 4
type AcrossHer = Int where -2 <= it <= 2
type Midway = Int where berth.x + 10 <= it < port_column

test "a drag downstream from anywhere on her never doubles back over an old course" (
  mark: (Midway, Row),
  along: AlongHer,
  across: AcrossHer,
) {
  river = River(1, 1)
  unfinished = pull_course(Track(berth), Cell { x: mark.0, y: mark.1 }, river.banks)
  press = Cell { x: berth.x + along, y: berth.y + across }
  var course = begin_leg(unfinished, press, river.banks) else panic("it isn't finished")
  for x in press.x + 3..columns {
    course = pull_course(course, Cell { x, y: river.channel.row_at(x) }, river.banks)
  }

  expect every step in 1..course.cells.size { course.cells[step - 1].x <= course.cells[step].x }
  expect carries_a_full_load(course, river)
}
