// Has several callers act at the same time.
import sim
import tasks

// Stet tries only about ten orders of a whole server's tasks for one input, but a new order for
// each generated one. So a race takes these pauses as its input, one for each caller.
type Milliseconds = Int where 0 <= it <= 8
pub data Pauses { each_caller: [Milliseconds; 5] }

pub fn race<T: Owned>(pauses: Pauses, count: Int, call: concurrent fn(Int) -> T) -> List<T> {
  simulate(only: [], () => tasks.map_index(count, caller => {
    sim.sleep(1ms * pauses.each_caller[caller])
    call(caller)
  }))
}
