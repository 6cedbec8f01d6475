// The one step that every round of a request passes before its reply is sent. It checks that the
// peer may still be told, and saves what it's being told in the disclosure log.
import json
import server/rate
import server/rules
import server/saved_state
import ./disclosures { Disclosure, Entry, Request }
import ./refusal { Refusal }
import ./state { database }

// How many megabytes one peer may add to the log in a day, so that it can't soon fill the disk.
pub type LogQuota = Int where 1 <= it <= 1_000_000

pub type Gate { pub readonly request: Request, quota: LogQuota }

pub fn Gate.new(take request: Request, quota: LogQuota) -> Gate { Gate { request, quota } }

// Returns once the entry is on disk.
pub fn Gate.record(self, disclosed: Disclosure) {
  claim if succeeds { saved_state.Database.change returned _ }

  @spend_quota(disclosed)

  request = @request
  database.change(rules.no_caller(), (state, tx) => {
    claim succeeds == (old state).registers.is_shared_with(request.register, request.peer)
    claim if succeeds {
      any disclosures.DisclosureLog.append(_, entry) returned _ {
        entry.request == request and entry.disclosed == disclosed
      }
    }

    // This isn't read from the snapshot, so that a keeper can cut off a request that has begun.
    if not state.registers.is_shared_with(request.register, request.peer) {
      fail Refusal.no_register
    }

    state.log.append(Entry { at: tx.now, request, disclosed })
  })
}

fn Gate.spend_quota(self, disclosed: Disclosure) {
  kilobytes = (json.encode(@request).size + json.encode(disclosed).size).ceil_div(1_000)
  allowance = rate.Rate { name: "log kilobytes", n: @quota * 1_000, per: 24h }
  if not rate.spend(allowance, @request.peer, kilobytes) { fail Refusal.over_quota }
}
