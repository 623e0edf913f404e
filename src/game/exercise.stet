// One exercise, from its first September to its last spring.
import server/store
import ./setup { Setup }

pub type Exercise { pub readonly setup: Setup }
pub Exercise is store.Row

pub fn Exercise.new(take setup: Setup) -> Exercise { Exercise { setup } }
