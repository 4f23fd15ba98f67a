// What a dispatcher plans: one tanker's run to several yards.
import time
import ./fit { Length, Light, Trip }

pub type RunName = Text
  where not it.is_blank() and it.char_count() <= 80, "Enter a name of up to 80 characters."

pub type RunDay = time.Date where 2000 <= it.year <= 2099, "Enter a date in 2000 to 2099."

pub data Drop { yard_id: Text, light: Light }

pub const most_drops = 20

pub type Drops = List<Drop> where 1 <= it.size <= most_drops, "A run has 1 to 20 drops."

pub data Plan { name: RunName, day: RunDay, length: Length, driver_id: Text?, drops: Drops }

pub fn Drop.trip(self, length: Length) -> Trip { Trip { length, light: @light } }
