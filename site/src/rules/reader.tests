// Reads papers as a person would, from the words and how they line up. It never looks at a mark's
// meaning or at the alibi, so tests can check those against it.
import ./evidence { Torn }
import ./geometry { Bounds, Point, encloses }
import ./paper { Mark, Paper, Side }

pub fn text_of(mark: Mark) -> Text {
  if mark.figure is :words(words) { words.text } else { "" }
}

// The paper with only the words that are wholly on scraps that were found. This turns the paper
// over for itself, and doesn't trust `footprint`.
pub fn what_survives(torn: Torn) -> Paper {
  marks = torn.paper.marks.filter(mark => {
    mark.figure is :words(_) and spots_in(mark.box).all(spot => {
      x = if mark.side == :back { torn.paper.width - spot.x } else { spot.x }
      not torn.lost.any(piece => encloses(piece, Point(x, spot.y)))
    })
  })

  Paper { ..torn.paper, marks }
}

fn spots_in(box: Bounds) -> List<Point> {
  List.filled_by(27, i => {
    Point(box.left + box.width() * F64(i % 9) / 8.0, box.top + box.height() * F64(i / 9) / 2.0)
  })
}

pub data Ride { from: Text, to: Text, train: Text, leaves: Text, arrives: Text }

pub fn minutes(time: Str) -> Int {
  (hours, some(rest)) = time.cut('.') else panic("{time} isn't a time")
  60 * (hours.to_int() else panic("no hours")) + (rest.to_int() else panic("no minutes"))
}

// The journey from `start` by the tickets of `day`, for as far as the papers show it.
pub fn journey(timetable: Paper, tickets: [Paper], start: Str, day: Int) -> List<Ride> {
  rides = tickets.filter_map(ticket => ride(timetable, ticket, day))
  var taken = List<Ride>(), here = start.upper_ascii()
  while rides.first_where(ride => ride.from == here) is some(next) {
    taken.push(next)
    here = next.to
  }

  taken
}

fn ride(timetable: Paper, ticket: Paper, day: Int) -> Ride? {
  front = ticket.marks.filter(mark => mark.side == :front).map(text_of)
  back = ticket.marks.filter(mark => mark.side == :back).map(text_of)
  if not front.any(text => text.starts_with("{day} ")) { return none }
  at = try front.find_where(text => text.ends_with(" to"))
  from = try front[at].strip_suffix(" to")
  to = try front.get(at + 1)
  train = try back.first_where(text => text.to_int() is not none)
  leaves = try look_up(timetable, train, from, "dep.")
  Ride { from, to, train, leaves, arrives: try look_up(timetable, train, to, "arr.") }
}

// A time, then the train's number above it, and then the station's name and label beside it.
pub fn with_headings(timetable: Paper, time: Mark) -> List<Mark> {
  words = timetable.marks.filter(mark => mark.side == time.side and text_of(mark) != "")
  numbers_above = words.filter(mark => {
    text_of(mark).to_int() is not none
      and mark.box.left == time.box.left
      and mark.box.top < time.box.top
  })

  number = numbers_above.max_by(mark => mark.box.top) else panic("a column has no heading")
  beside = words.filter(mark => {
    mark.box.middle().y.is_near(time.box.middle().y, 3.0) and not is_time(mark)
  })

  [time, number].list() + beside
}

pub fn is_time(mark: Mark) -> Bool {
  text_of(mark).has('.') and text_of(mark).to_float() is not none
}

// Runs a finger down from the train's number, and across from the station's name.
pub fn look_up(timetable: Paper, train: Str, station: Str, label: Str) -> Text? {
  heading = try timetable.marks.first_where(mark => text_of(mark) == train)
  below = timetable.marks.filter(mark => {
    mark.side == heading.side and 0.0 < mark.box.top - heading.box.top < 200.0
  })

  name = try below.first_where(mark => text_of(mark).upper_ascii() == station)
  row = below.filter(mark => mark.box.middle().y.is_near(name.box.middle().y, 3.0))
  if not row.any(mark => text_of(mark) == label) { return none }
  text_of(try row.first_where(mark => mark.box.left == heading.box.left))
}

pub data Call { station: Text, time: Text }

// One alteration on a handbill.
pub data Notice {
  side: Side,
  train: Text,
  first_day: Int,
  last_day: Int,
  month: Text,
  calls: List<Call>,
}

pub fn Notice.text(self) -> Text {
  calls = @calls.map(call => "{call.station} {call.time}").join(", ")
  "{@side.name} {@train}, {@first_day} to {@last_day} {@month}: {calls}"
}

pub fn notices(handbill: Paper) -> List<Notice> {
  handbill.marks.filter_map(mark => notice_at(handbill, mark))
}

// Reads the column that has these dates, if that's what the mark is.
fn notice_at(handbill: Paper, dates: Mark) -> Notice? {
  text = text_of(dates)
  [first, "to", last, month] = text.split(' ').list() else return none
  column = column_of(handbill, dates)
  train = try column.first_where(mark => text_of(mark).to_int() is not none)
  calls = column.filter(is_time).filter_map(time => {
    station = try column.first_where(mark => is_left_of(mark, time))
    Call { station: text_of(station), time: text_of(time) }
  })

  (first_day, last_day) = (try first.to_int(), try last.to_int())
  Notice { side: dates.side, train: text_of(train), first_day, last_day, month, calls }
}

// A time on a handbill, and then its train's number, its dates and its station.
pub fn with_notice(handbill: Paper, time: Mark) -> List<Mark> {
  [time].list() + column_of(handbill, time).filter(mark => {
    text_of(mark).to_int() is not none or text_of(mark).contains(" to ") or is_left_of(mark, time)
  })
}

// The words that are wholly in the same half of the same side.
fn column_of(handbill: Paper, mark: Mark) -> List<Mark> {
  middle = handbill.width / 2.0
  handbill.marks.filter(other => {
    is_with_it = if mark.box.right < middle {
      other.box.right < middle
    } else {
      other.box.left > middle
    }

    other.side == mark.side and text_of(other) != "" and is_with_it
  })
}

fn is_left_of(mark: Mark, time: Mark) -> Bool {
  mark.box.right < time.box.left and mark.box.middle().y.is_near(time.box.middle().y, 3.0)
}

// The ride by the times in force. It's none if the handbill has lost one that it takes.
pub fn as_altered(ride: Ride, altered: [Notice], day: Int) -> Ride? {
  notice = altered.first_where(it => it.train == ride.train and it.first_day <= day <= it.last_day)
    else return ride
  leaves = try notice.calls.first_where(call => call.station.upper_ascii() == ride.from)
  arrives = try notice.calls.first_where(call => call.station.upper_ascii() == ride.to)
  Ride { ..ride, leaves: leaves.time, arrives: arrives.time }
}

// The one connection that's missed by three minutes or more, if the rest have four to spare.
pub fn lie_in(rides: [Ride]) -> Int? {
  waits = [0, 1, 2].map(i => minutes(rides[i + 1].leaves) - minutes(rides[i].arrives))
  if waits.count(wait => wait >= 4) == 2 { waits.find_where(wait => wait <= -3) } else { none }
}
