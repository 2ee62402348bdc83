// The journey that the suspect claims to have made.
import random { Rng }
import ./alterations { Alteration, delay_in_force, has_every_kind, wait_in_force }
import ./places
import ./railway { Column, Leg, invent_leg, stop_count }
import ./story { Night }

pub const leg_count = 4
pub const change_count = leg_count - 1

// A leg is known by its position, and so is the table that its line is printed in.
pub type LegIndex = Int where 0 <= it < leg_count

// Change n is the connection from leg n to the next.
pub type Change = Int where 0 <= it < change_count

// The legs have the timetable's times. Only a Superintendent's case has any alterations to them.
pub type Alibi {
  pub readonly legs: List<Leg>,
  pub readonly night: Night,
  pub readonly alterations: List<Alteration>,
}
  claim @legs.size == leg_count
  // It's one unbroken journey, after noon even if a train runs early.
  claim every leg in @legs { leg.is_real_ride() and leg.timetable_departure() > 15 }
  claim every change in 0..change_count {
    @legs[change].destination() == @legs[change + 1].origin()
  }
  // By the timetable, exactly one connecting train leaves before the one before it has arrived.
  claim any lie in 0..change_count {
    every change in 0..change_count {
      (@legs[change + 1].timetable_departure() < @legs[change].timetable_arrival())
        == (change == lie)
    }
  }
  // No connection is so close, either way, that a player could fairly argue about it.
  claim every change in 0..change_count {
    not (-3 < @legs[change + 1].timetable_departure() - @legs[change].timetable_arrival() < 4)
  }
  claim @alterations.is_empty() or has_every_kind(@alterations, @legs, @night)
  // By the times in force too, exactly one connection is missed and none is close. If there are any
  // alterations, one of its two trains has one in force.
  claim any lie: Change {
    (every change: Change {
      wait = wait_in_force(@alterations, @legs, change, @night)
      if change == lie { wait <= -3 } else { wait >= 4 }
    })
      and (@alterations.is_empty()
        or delay_in_force(@alterations, @legs, lie, @night) != 0
        or delay_in_force(@alterations, @legs, lie + 1, @night) != 0)
  }

pub fn Alibi.invent(edit rng: Rng, night: Night) -> Alibi {
  claim result.night == night and result.alterations.is_empty()

  hops = stop_count - 1
  names = places.invent(edit rng, leg_count * hops + 1)
  lie = rng.below(change_count)
  setting_out = rng.between(5 * 60 + 50, 6 * 60 + 20)
  var legs: List<Leg> = [invent_leg(edit rng, names[..stop_count], 1, setting_out)]
  for change in 0..change_count {
    wait = if change == lie { -rng.between(3, 9) } else { rng.between(4, 12) }
    junction = (change + 1) * hops
    departure = legs[change].timetable_arrival() + wait
    legs.push(invent_leg(edit rng, names[junction..junction + stop_count], change + 2, departure))
  }

  Alibi { legs, night, alterations: [] }
}

pub fn Alibi.altered(self, edit rng: Rng) -> Alibi {
  claim result.night == @night and result.alterations.size == 4

  Alibi { ..self, alterations: alterations.invent(edit rng, @legs, @night) }
}

pub fn Alibi.junction(self, change: Change) -> Text { @legs[change].destination() }

pub fn Alibi.alteration_to(self, table: LegIndex, column: Column) -> Alteration? {
  alterations.find(@alterations, table, column)
}

// Whether a train ran to the handbill's times that night, and not to the timetable's.
pub fn Alibi.ran_by_handbill(self, table: LegIndex, column: Column) -> Bool {
  @alteration_to(table, column) is some(alteration) and alteration.includes_night(@night)
}

// The times in force are the handbill's for a train that ran by it, and otherwise the timetable's.
// A case is judged by these, and they differ from a leg's own only in a Superintendent's case.
pub fn Alibi.departure_in_force(self, leg: LegIndex) -> Int {
  @legs[leg].timetable_departure() + delay_in_force(@alterations, @legs, leg, @night)
}

pub fn Alibi.arrival_in_force(self, leg: LegIndex) -> Int {
  @legs[leg].timetable_arrival() + delay_in_force(@alterations, @legs, leg, @night)
}

// This is negative if the connecting train had already gone.
pub fn Alibi.wait_in_force(self, change: Change) -> Int {
  wait_in_force(@alterations, @legs, change, @night)
}
