// Who is suspected, of what, and when.
import random { Rng }

pub data Suspect { name: Text, calling: Text }
pub data Loot { name: Text, owner: Text }

// The crime was on this day of the month, which has a week before it and five days after it.
pub type Night = Int where 8 <= it <= 23

pub data Story { suspect: Suspect, loot: Loot, railway: Text, day: Night, month: Text }

const suspects: List<Suspect> = [
  Suspect { name: "Major Digby Thrale", calling: "retired, of no known regiment" },
  Suspect { name: "Miss Lavinia Crake", calling: "a lady’s companion" },
  Suspect { name: "Dr. Ambrose Pell", calling: "a physician without patients" },
  Suspect { name: "Mrs. Honoria Vane", calling: "three times a widow" },
  Suspect { name: "Mr. Silas Quill", calling: "a traveller in buttons" },
  Suspect { name: "Madame Zelda Orloff", calling: "a medium" },
  Suspect { name: "Canon Eustace Frayne", calling: "a collector of moths" },
  Suspect { name: "Miss Bunty Marsh", calling: "a racing motorist" },
  Suspect { name: "Mr. Rex Delacourt", calling: "an actor, now resting" },
]

const loot: List<Loot> = [
  Loot { name: "Emeralds", owner: "the dowager" },
  Loot { name: "Violin", owner: "the maestro" },
  Loot { name: "Orchid", owner: "the colonel" },
  Loot { name: "Chalice", owner: "the bishop" },
  Loot { name: "Letters", owner: "the ambassador" },
  Loot { name: "Chronometer", owner: "the admiral" },
  Loot { name: "Pekinese", owner: "the duchess" },
  Loot { name: "Formula", owner: "the professor" },
]

const railways: List<Text> = [
  "Great Moorland", "Vale & Coastal", "North Wolds", "Fenland & Western", "Three Counties",
]

const months: List<Text> = ["January", "February", "March", "October", "November", "December"]

pub fn Story.invent(edit rng: Rng) -> Story {
  Story {
    suspect: suspects[rng.below(suspects.size)],
    loot: loot[rng.below(loot.size)],
    railway: railways[rng.below(railways.size)],
    day: rng.between(8, 23),
    month: months[rng.below(months.size)],
  }
}
