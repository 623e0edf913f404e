// The fund that buys hay for the households in warned districts. Money is in tögrög.
import server/store

// An exercise that was set up without aid has an empty fund.
pub type Fund { pub readonly left: Size }
pub Fund is store.Row

pub fn Fund.new(left: Size) -> Fund { Fund { left } }
