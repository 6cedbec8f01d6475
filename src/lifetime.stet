// Ends a join that has to give up its snapshot, whatever the join is waiting for. An open join
// keeps replaced rows in memory, and can still release them.
import tasks
import ./refusal { Refusal }

const max_lifetime = 30m

pub fn limit<E>(join: fn() fails E) fails E | Refusal {
  tasks.limit_waits(max_lifetime, () => {
    join() catch e {
      if tasks.cancel_reason() == :timed_out { fail Refusal.expired }
      fail e
    }
  })
}
