// Ends a join that has to give up its snapshot, whatever the join is waiting for. An open join
// keeps replaced rows in memory, and can still release them.
import tasks
import server/config
import ./refusal { Refusal }

const max_lifetime = 30m

// Joins give way while the next update still has room to copy the pages that it edits, which for
// 10,000 scattered rows take about this much.
const room_for_update = 64 << 20

const updates = tasks.Notify.new()

// Each update adds to what the open joins keep in memory, which the store doesn't limit.
pub fn note_update() { updates.wake_all() }

pub fn limit<E>(join: fn() fails E) fails E | Refusal {
  tasks.limit_waits(max_lifetime, () => {
    tasks.cancel_when(() => explain_cancel(join), wait_until_memory_is_needed)
  })
}

fn explain_cancel<E>(join: fn() fails E) fails E | Refusal {
  join() catch e {
    reason = tasks.cancel_reason() else fail e
    match reason {
      :timed_out => fail Refusal.expired
      :by_sibling => fail Refusal.busy
      :disconnected | :shutdown => fail e
    }
  }
}

fn wait_until_memory_is_needed() {
  while updates.wait() is :woke and config.has_memory_for_growth(room_for_update) {}
}
