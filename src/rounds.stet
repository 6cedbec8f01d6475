// The rounds of a request that come before its matches. Each one logs its reply and returns it.
part of joining

// A request that hasn't released any records yet.
type Rounds {
  gate: Gate,
  matching: Matching,
  candidates: Candidates? = none,  // This takes a scan, so it waits for the first filter.
}
  claim @gate.request.version == @matching.snapshot.version
  claim identical(@gate.selection, @matching.snapshot.selection)

// Whether a round has saved one entry, which describes its reply.
spec fn is_logged(reply: Reply) -> Bool {
  Gate.record.calls.size == 1
    and last Gate.record(passed, disclosed) returned _
    and reply.is_described_by(passed.request, disclosed)
}

// Whether the latest charge was for this entry, as it would be if every named key had matched.
spec fn is_charged(disclosed: disclosures.Disclosure, named: [JoinKey]) -> Bool {
  last Gate.spend_quota(_, charged) returned _
    and identical(charged, as_if_all_matched(disclosed, named))
}

fn Rounds.propose(self, summary: planner.Summary) -> Reply {
  claim if succeeds { is_logged(result) }
  claim before Gate.record(_, disclosed) { is_charged(disclosed, summary.sample.keys()) }

  claim if succeeds and result is :proposal(sent) and sent.plan.shared_keys == 0 {
    sent.match_bytes == 0
  }

  // The entry lists the sampled keys that the register has, and the plan is made from those.
  claim if succeeds {
    last Gate.record(_, disclosed) returned _
      and disclosed is :proposal(logged)
      and logged.rows == @matching.snapshot.row_count()
      and logged.keys == @matching.snapshot.key_count
      and identical(logged.fields, @matching.snapshot.selection.fields)
      and identical(logged.conditions, @matching.snapshot.selection.conditions)
      and (every key: JoinKey {
        logged.sample_hits.has(key)
          == (summary.sample.has(key) and @matching.snapshot.stored_with(key) > 0)
      })
      and result is :proposal(sent)
      and identical(
        sent.plan,
        planner.propose(
          summary, logged.keys, logged.sample_hits.size, @matching.snapshot.allows_filters,
        ),
      )
  }

  snapshot = @matching.snapshot
  (rows, keys) = (snapshot.row_count(), snapshot.key_count)
  @gate.charge_for_proposal(rows, keys, summary.sample.keys())

  sample_hits = summary.sample.keys().filter(key => snapshot.count_with(key) > 0)
  plan = planner.propose(summary, keys, sample_hits.size, snapshot.allows_filters)

  // With conditions, this reads every record of the sampled keys, as a batch of them would.
  match_bytes = serving.yielding(() => {
    sizing.estimate_match_bytes(snapshot, summary, sample_hits, plan.shared_keys)
  })

  Selection { fields, conditions } = snapshot.selection
  @gate.record(:proposal(disclosures.Proposed {
    method: plan.method,
    rows,
    keys,
    match_bytes,
    sample_hits,
    fields,
    conditions,
  }))

  :proposal(protocol.Proposal {
    request: @gate.request.id,
    version: snapshot.version,
    rows,
    keys,
    match_bytes,
    plan,
    fields,
  })
}

// Until the first filter, each of the register's keys is a candidate.
spec fn Rounds.is_candidate(self, key: JoinKey) -> Bool {
  if @candidates is some(left) { left.has(key) } else { true }
}

fn Rounds.take_candidates(edit self) -> Candidates {
  claim if succeeds {
    every id: RowId {
      if @matching.snapshot.key_of(id) is some(key) and (old self).is_candidate(key) {
        result.has(key)
      }
    }
  }

  @candidates.take() else compute(() => Candidates(@matching.snapshot))
}

fn Rounds.narrow(edit self, filter: bloom.Filter) -> Reply {
  claim if succeeds {
    @candidates is some(left) and result is :narrowed(sent) and sent.candidates == left.count()
  }

  claim if succeeds {
    every id: RowId {
      if @matching.snapshot.key_of(id) is some(key)
          and (old self).is_candidate(key)
          and filter.passes(bloom.fingerprint(key)) {
        @is_candidate(key)
      }
    }
  }

  @gate.admit_filter_round()
  before = @take_candidates()
  left = compute(() => before.narrowed(filter))
  narrowed = disclosures.Narrowed { candidates: left.count() }
  @candidates = left
  @gate.charge_and_record(:narrowed(narrowed))
  :narrowed(narrowed)
}

fn Rounds.make_filter(edit self, hashes: bloom.Hashes) -> Reply {
  claim if succeeds { is_logged(result) }

  // The entry counts the candidates that the filter was made from.
  claim if succeeds {
    @candidates is some(left)
      and result is :filter(sent)
      and identical(sent, left.to_filter(hashes, sent.seed))
      and last Gate.record(_, disclosed) returned _
      and disclosed is :filter(logged)
      and logged.candidates == left.count()
  }

  claim if succeeds {
    result is :filter(sent) and every id: RowId {
      if @matching.snapshot.key_of(id) is some(key) and (old self).is_candidate(key) {
        @is_candidate(key) and sent.passes(bloom.fingerprint(key))
      }
    }
  }

  @gate.admit_filter_round()
  left = @take_candidates()
  seed = u32(Random.below(1 << 32))
  filter = compute(() => left.to_filter(hashes, seed))
  prove identical(filter, left.to_filter(hashes, seed))
  sent = disclosures.SentFilter {
    candidates: left.count(),
    hashes: filter.hashes,
    bytes: filter.bits.size,
  }

  @candidates = left
  @gate.charge_and_record(:filter(sent))
  :filter(filter)
}

fn Rounds.confirm(edit self, batch: Batch) -> Reply {
  claim if succeeds { result is :confirmed(tally) and tally == @matching.tally }
  claim before Gate.record(_, disclosed) { is_charged(disclosed, batch.keys()) }
  claim before Matching.confirm(_, confirmed) { Matching.deduct_rows(batch: confirmed) returned _ }

  @matching.deduct_rows(batch)  // This comes first, so that `too_many_rows` costs no quota.
  @gate.charge_for_batch(batch.keys())

  // With conditions, a batch may read the whole register, so other connections run meanwhile.
  shared = disclosures.SharedKeys { keys: serving.yielding(() => @matching.confirm(batch)) }
  @gate.record(:keys(shared))
  :confirmed(@matching.tally)
}

// Runs work that grows with the register, without holding up the other connections.
fn compute<T: Copy + Owned>(work: pure fn() -> T allowing tasks.Pauses) -> T {
  cores.compute(work) else fail Refusal.busy
}
