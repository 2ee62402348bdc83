// The invented railway: its lines, its trains and their times.
import random { Rng }

pub const stop_count = 5
pub const train_count = 5

// An express runs through this row's station, so nobody in a case ever boards or alights there.
pub const middle_row = 2

// A line's table has a row for each station, and a column for each train.
pub type Row = Int where 0 <= it < stop_count
pub type Column = Int where 0 <= it < train_count

// Times are in minutes after noon.
pub data Train { number: Int, times: List<Int>, is_express: Bool } where times.size == stop_count

pub data Line { stations: List<Text>, trains: List<Train> }
  where stations.size == stop_count and trains.size == train_count

// One ride on one train, by the timetable. The times in force are the Alibi's.
pub data Leg { line: Line, column: Column, boards: Row, alights: Row }

pub fn Train.calls_at(self, row: Row) -> Bool { not (@is_express and row == middle_row) }

pub fn Leg.train_number(self) -> Int { @line.trains[@column].number }
pub fn Leg.origin(self) -> Text { @line.stations[@boards] }
pub fn Leg.destination(self) -> Text { @line.stations[@alights] }
pub fn Leg.timetable_departure(self) -> Int { @line.trains[@column].times[@boards] }
pub fn Leg.timetable_arrival(self) -> Int { @line.trains[@column].times[@alights] }

// The train stops at both ends of the ride, and arrives after it leaves.
pub spec fn Leg.is_real_ride(self) -> Bool {
  @boards < middle_row < @alights and @timetable_departure() < @timetable_arrival()
}

// A time as the timetable prints it, such as 7.05.
pub fn clock(minutes: Int) -> Text {
  claim if minutes >= 0 { read_clock(result) == some(minutes) }

  "{minutes / 60}.{(minutes % 60).zero_pad(2)}"
}

// What a reader makes of a printed time: the hour, a point, and two figures that are under 60.
pub spec fn read_clock(text: Str) -> Int? {
  (hour, some(rest)) = text.cut('.') else return none
  minute = try rest.parse_digits(10)
  if rest.size != 2 or minute >= 60 { return none }
  60 * (try hour.parse_digits(10)) + minute
}

// Invents a line, and a ride on it that leaves at `departure`. The ride is from the first of
// `places` to the last, and the trains' numbers are in the given hundred.
pub fn invent_leg(edit rng: Rng, places: [Text], hundred: Int, departure: Int) -> Leg {
  require places.size == stop_count
  claim result.timetable_departure() == departure
  claim result.is_real_ride()
  claim result.origin() == places[0] and result.destination() == places[stop_count - 1]

  boards: Row = rng.below(middle_row)
  alights: Row = rng.between(middle_row + 1, stop_count - 1)
  column: Column = rng.below(train_count)
  var stations = places.list()
  stations.swap(0, boards)
  stations.swap(stop_count - 1, alights)

  service = invent_service(edit rng, hundred)
  delay = departure - service[column].times[boards]
  trains = service.map(train => Train { ..train, times: train.times.map(time => time + delay) })
  Leg { line: Line { stations, trains }, column, boards, alights }
}

// The trains of one line, of which the first leaves at minute 0.
fn invent_service(edit rng: Rng, hundred: Int) -> List<Train> {
  claim result.size == train_count
  claim every train in result {
    every row in 1..stop_count { train.times[row - 1] < train.times[row] }
  }

  hops = List.filled_by(stop_count - 1, _ => rng.between(6, 9))
  var trains = List<Train>(), start = 0, number = hundred * 100
  for _ in 0..train_count {
    number += rng.between(3, 19)
    is_express = rng.chance(0.3)
    var times = List.filled(stop_count, start)
    for row in 1..stop_count {
      times[row] = times[row - 1] + hops[row - 1] + (if is_express { 0 } else { rng.between(1, 2) })
    }

    trains.push(Train { number, times, is_express })
    start += rng.between(18, 28)
  }

  trains
}
