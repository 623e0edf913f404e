// What a facilitator decides before an exercise begins. None of it changes afterward.
import json { Json }

pub const max_winters = 10
pub const max_districts = 21
pub const max_households = 60
pub const max_forecasters = 20

pub type Name = Text where 1 <= it.size <= 200 and not it.is_blank()
pub type WinterCount = Int where 1 <= it <= max_winters
pub type HouseholdCount = Int where 0 <= it <= max_households
pub type ForecasterCount = Int where 1 <= it <= max_forecasters

// There are far too many seeds for a player to come across another exercise's by making their own.
pub const max_seed = (1 << 53) - 1
pub type Seed = Int where 0 <= it <= max_seed

// A district with no households is a reserve, which is only grazed by guests.
pub data District is Json { name: Name, households: HouseholdCount }

pub type Districts = List<District>
  where 1 <= it.size <= max_districts, "must have 1 to 21 districts",
    1 <= it.sum(district => district.households) <= max_households,
    "must have 1 to 60 households in all"

pub type FundSize = Int where 1 <= it <= 10_000_000_000
pub type AidKg = Int where 1 <= it <= 50_000

// `fund` is in tögrög, and serves the whole exercise. `hay_kg` is for each household that's due
// aid.
pub data Aid is Json { fund: FundSize, hay_kg: AidKg }

// Districts, households, forecasters and winters are each numbered from 1.
pub data Setup {
  name: Name,
  winters: WinterCount,
  forecasters: ForecasterCount,
  districts: Districts,
  aid: Aid? = none,
}

pub fn Setup.household_count(self) -> Int { @districts.sum(district => district.households) }
