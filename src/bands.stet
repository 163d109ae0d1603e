// A band is a range of temperatures, with what a material can stand there and what it needs.
import ./programs { Celsius, Gas }

pub type Limit = Int where it >= 0

pub type SoakMinutes = Int where it >= 1

// One unbroken stretch in a band, which has to come before the firing is first above `before` °C.
pub data SoakNeed { minutes: SoakMinutes, before: Int? = none }

// A limit that's none doesn't apply. Bands may overlap, and then each of them applies.
pub data Band {
  name: Text,
  from: Celsius,
  to: Celsius,
  max_heating: Limit? = none,  // in °C an hour
  max_cooling: Limit? = none,
  max_minutes: Limit? = none,  // in the band, over the whole firing
  gases: List<Gas>? = none,
  soak: SoakNeed? = none,
} where from < to and (soak?.before else to) >= to

pub fn Band.allows(self, gas: Gas) -> Bool { @gases?.has(gas) else true }
