// What every round of a request passes before its reply is sent. The gate checks that the peer may
// still be told, charges its quota, and saves what it's being told in the disclosure log.
import json
import server/rate
import server/rules
import server/saved_state
import ./disclosures { Disclosure, Entry, Proposed, Request, SharedKeys }
import ./planner
import ./refusal { Refusal }
import ./registers { Registers }
import ./selection { Selection }
import ./state { database }
import ./values { JoinKey }

// How many megabytes one peer may add to the log in a day, so that it can't soon fill the disk.
pub type LogQuota = Int where 1 <= it <= 1_000_000

pub type Gate { pub readonly request: Request, pub readonly selection: Selection, quota: LogQuota }

pub fn Gate.new(take request: Request, take selection: Selection, quota: LogQuota) -> Gate {
  Gate { request, selection, quota }
}

// For a filter round or a page, whose charge is the size of its own entry.
pub fn Gate.charge_and_record(self, disclosed: Disclosure) {
  @charge(disclosed)
  @record(disclosed)
}

// Saves the entry of a round that has been charged, and returns once it's on disk.
pub fn Gate.record(self, disclosed: Disclosure) {
  claim if succeeds { saved_state.Database.change returned _ }

  database.change(rules.no_caller(), (state, tx) => {
    claim if not (old state).registers.is_shared_with(@request.register, @request.peer) {
      fails Refusal.no_register
    } else if not @selection.is_covered_by(
      (old state).registers.grant_of(@request.register, @request.peer)
    ) {
      fails Refusal.no_field
    } else if (old state).registers.has_filters_off(@request.register)
        and disclosed is :narrowed(_) | :filter(_) {
      fails Refusal.no_filters
    } else {
      succeeds
    }

    // With filters off, a peer is told only what the log has the keys for.
    claim if succeeds and state.registers.has_filters_off(@request.register) {
      disclosed is :proposal(_) | :keys(_) | :records(_)
    }

    claim if succeeds {
      any disclosures.DisclosureLog.append(_, entry) returned _ {
        entry.request == @request and entry.disclosed == disclosed
      }
    }

    @check_round(state.registers, disclosed.uses_filter())
    state.log.append(Entry { at: tx.now, request: @request, disclosed })
  })
}

// Refuses a filter round before its work is done, since the time that takes depends on the
// register's keys. A keeper may act during that work, so `record` checks again.
pub fn Gate.admit_filter_round(self) { @check_round(database.state().registers, uses_filter: true) }

// This doesn't read the snapshot, so a keeper's change reaches a request that has begun.
fn Gate.check_round(self, registers: Registers, uses_filter: Bool) {
  Request { register, peer, .. } = @request
  if not registers.is_shared_with(register, peer) { fail Refusal.no_register }
  if not @selection.is_covered_by(registers.grant_of(register, peer)) { fail Refusal.no_field }
  if uses_filter and registers.has_filters_off(register) { fail Refusal.no_filters }
}

// ## The charge

// A refusal leaves no entry, so one that depended on which keys matched, even in its timing, would
// give them away unlogged. A proposal or a batch is therefore charged before any key is looked up,
// for the longest entry that it could lead to.

// `rows` and `keys` are the register's counts. The hits also decide the method and the estimate, so
// those count as the longest name and the longest number.
pub fn Gate.charge_for_proposal(self, rows: Int, keys: Int, take sample: List<JoinKey>) {
  @charge(:proposal(Proposed {
    method: :bloom,
    rows,
    keys,
    match_bytes: Int.max_value(),
    sample_hits: sample,
    fields: @selection.fields,
    conditions: @selection.conditions,
  }))
}

pub fn Gate.charge_for_batch(self, take named: List<JoinKey>) {
  @charge(:keys(SharedKeys { keys: named }))
}

// Refuses the round, or takes the size of this entry from the peer's quota.
fn Gate.charge(self, charged: Disclosure) {
  // A page's charge may depend on a field that's no longer granted, so a refusal comes before it.
  @check_round(database.state().registers, charged.uses_filter())
  @spend_quota(charged)
}

fn Gate.spend_quota(self, disclosed: Disclosure) {
  kilobytes = (json.encode(@request).size + json.encode(disclosed).size).ceil_div(1_000)
  allowance = rate.Rate { name: "log kilobytes", n: @quota * 1_000, per: 24h }
  if not rate.spend(allowance, @request.peer, kilobytes) { fail Refusal.over_quota }
}

// What a round with this entry should be charged for, if the peer named these keys in it. The
// rounds' claims check the code above against this, so the two have to stay apart.
pub spec fn as_if_all_matched(disclosed: Disclosure, named: [JoinKey]) -> Disclosure {
  match disclosed {
    :proposal(proposed) => :proposal(Proposed {
      ..proposed,
      method: :bloom,
      match_bytes: Int.max_value(),
      sample_hits: named,
    })
    :keys(_) => :keys(SharedKeys { keys: named })
    :narrowed(_) | :filter(_) | :records(_) => disclosed
  }
}

pub proof fn charge_hides_which_keys_matched(
  named: List<JoinKey>,
  proposed: Proposed,
  method: planner.Method,
  match_bytes: Int?,
  hits: List<JoinKey>,
) {
  claim identical(
    as_if_all_matched(
      :proposal(Proposed { ..proposed, method, match_bytes, sample_hits: hits }),
      named,
    ),
    as_if_all_matched(:proposal(proposed), named),
  )

  claim identical(
    as_if_all_matched(:keys(SharedKeys { keys: hits }), named),
    as_if_all_matched(:keys(SharedKeys { keys: [] }), named),
  )
}
