// The suspect's tickets. The front of each has its route and date, and the back has its train.
import random { Rng }
import ./alibi { Alibi }
import ./geometry { Bounds }
import ./paper { Paper, Press, Stock }
import ./proofreading { booking_in, is_ticket_for, names_route_and_date }
import ./railway { Leg, train_count }
import ./story { Story }

const width = 320.0
const height = 180.0

pub data Ticket { leg: Leg, day: Int, serial: Int }

// A ticket for each leg of the alibi, and then `stale_count` that are left over from earlier days,
// when the suspect went the same way by other trains.
pub fn issue(edit rng: Rng, alibi: Alibi, day: Int, stale_count: Size) -> List<Ticket> {
  claim every leg in alibi.legs {
    any ticket in result { ticket.leg == leg and ticket.day == day }
  }

  claim every ticket in result {
    ticket.day < day or (ticket.day == day and alibi.legs.has(ticket.leg))
  }

  var tickets = alibi.legs.map(leg => Ticket { leg, day, serial: rng.between(1000, 9999) })
  for leg in rng.sample(alibi.legs, stale_count) {
    column = (leg.column + rng.between(1, train_count - 1)) % train_count
    earlier_day = day - rng.between(1, 7)
    serial = rng.between(1000, 9999)
    tickets.push(Ticket { leg: Leg { ..leg, column }, day: earlier_day, serial })
  }

  tickets
}

pub fn Ticket.print(self, story: Story, stock: Stock) -> Paper {
  claim is_ticket_for(result, @leg, @day, story)

  Paper { width, height, stock, marks: @front(story).marks + @back().marks }
}

fn across(top: F64, size: F64) -> Bounds { Bounds(40.0, top, width - 80.0, size) }

fn Ticket.front(self, story: Story) -> Press {
  claim names_route_and_date(booking_in(result.marks), @leg, @day, story)

  var press = Press { side: :front, ink: :black }
  press.figure(:block, Bounds(0.0, 10.0, width, 26.0))
  press.words("{story.railway.upper_ascii()} RLY.", across(16.0, 15.0), :gothic, ink: :blank)
  press.words("{@leg.origin().upper_ascii()} to", across(48.0, 26.0), :roman, meaning: :booking)
  press.words(@leg.destination().upper_ascii(), across(82.0, 34.0), :bold, meaning: :booking)
  spec route = booking_in(press.marks)
  prove route == ["{@leg.origin().upper_ascii()} to", @leg.destination().upper_ascii()]
  press.figure(:block, Bounds(0.0, 126.0, width, 1.5))
  press.words("3rd class", Bounds(10.0, 144.0, 70.0, 17.0), :italic)
  prove booking_in(press.marks) == route
  date = "{@day} {story.month.first_bytes(3).upper_ascii()} 34"
  press.words(date, Bounds(90.0, 140.0, 140.0, 26.0), :stamped, ink: :red, meaning: :booking)
  press.words("{@serial}", Bounds(244.0, 144.0, 60.0, 17.0), :roman)
  prove booking_in(press.marks) == route + [date]
  press
}

fn Ticket.back(self) -> Press {
  claim booking_in(result.marks) == ["{@leg.train_number()}"]

  var press = Press { side: :back, ink: :black }
  press.frame(Bounds(0.0, 0.0, width, height).grown(-10.0), 1.5)
  press.words("Available only by train number", across(24.0, 19.0), :italic)
  press.frame(Bounds(70.0, 54.0, 180.0, 76.0), 3.5, ink: :red)
  number_box = Bounds(90.0, 62.0, 140.0, 62.0)
  press.words("{@leg.train_number()}", number_box, :gothic, ink: :red, meaning: :booking)
  press.words("NOT TRANSFERABLE", across(142.0, 16.0), :roman)
  press
}
