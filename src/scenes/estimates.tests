// A proposal's estimate of the size of the matches.
import json
import server/scenarios { start }
import ../planner
import ../samples
import ../values { JoinKey, Row }
import ./messages {
  Summary, cancel, estimate_in, fetch, filters_off, has_more, join, large_summary, page_size, share,
  type_of,
}
import ./node {
  expect_shared, grant, join_by_filters, join_by_keys, join_by_rows, load, logged, send, sign_in,
  with_monuments,
}

with scenarios

fn building_key(number: Int) -> JoinKey {
  JoinKey.of("{100_000_000 + number}") else panic("it's short")
}

fn dwellings(id_prefix: Str) -> List<Row> {
  List.filled_by(10_000, i => {
    record = json.object()
      .put("name", "Elamu {i.zero_pad(4)}")
      .put("status", if i % 2 == 0 { "protected" } else { "cancelled" })
      .put("owner", "48001010000")
      .finish()
    samples.row_holding("{id_prefix}{i.zero_pad(4)}", building_key(i), record)
  })
}

const licensed: List<JoinKey> = List.filled_by(4_000, i => building_key(8_000 + i))

// This describes `licensed`, with every fifth key sampled.
const sampled_summary: Summary = Summary {
  rows: 4_000,
  row_bytes: 240_000,
  keys: 4_000,
  key_bytes: 36_000,
  sample: List.filled_by(800, i => licensed[5 * i]),
}

const plan_for_licensed = `{"method":"bloom","costs":{"keys":59000,"bloom":41750,"rows":241500},`
  + `"shared_keys":2000,"filters":[{"sender":"peer","hashes":2},{"sender":"node","hashes":4}]}`

test "a proposal estimates the bytes of the matches that every method then gets" {
  with_monuments(dwellings("m"), () => {
    for method in planner.Method.all {
      expect send("peer", join(sampled_summary)).ends_with(
        `"rows":10000,"keys":10000,"match_bytes":240000,"plan":` + plan_for_licensed + "}"
      )
      first = match method {
        :keys => join_by_keys(licensed, 30)
        :bloom => join_by_filters(licensed, 30, 1)
        :rows => join_by_rows(licensed, 30)
      }

      second = send("peer", fetch)
      expect not has_more(second)
      for page in [first, second] {
        expect json.parse(page).at("matches").items().map(found => found.json().size)
          == List.filled(page_size, 120)
      }
    }
  })
}

test "the estimate allows for the join's fields and conditions, and the plan doesn't" {
  with_monuments(dwellings("m"), () => {
    protected = `{"status":["protected"]}`
    for (request, bytes) in [
      (join(sampled_summary, fields: `["name"]`), 154_000),
      (join(sampled_summary, fields: "[]"), 116_000),
      (join(sampled_summary, conditions: protected), 120_000),
      (join(sampled_summary, fields: `["name"]`, conditions: protected), 77_000),
    ] {
      proposal = send("peer", request)
      expect estimate_in(proposal) == bytes
      expect json.parse(proposal).at("plan").json() == plan_for_licensed
      _ = send("peer", cancel)
    }

    grant("trade", `["name"]`)
    expect estimate_in(send("peer", join(sampled_summary))) == 154_000
  })
}

test "the estimate allows for keys that have several rows" {
  with_monuments(dwellings("m"), () => {
    for id_prefix in ["n", "o"] { load(dwellings(id_prefix)) }
    expect_shared(filters_off)
    proposal = json.parse(send("peer", join(sampled_summary)))
    expect proposal.at("plan").at("method").text() == "keys"
    expect proposal.at("plan").at("shared_keys").int() == 2_000
    expect proposal.at("match_bytes").int() == 720_000
  })
}

test "the estimate is 0 if either side has no rows" {
  with_monuments(dwellings("m"), () => {
    nothing = Summary { rows: 0, row_bytes: 0, keys: 0, key_bytes: 0 }
    expect estimate_in(send("peer", join(nothing))) == 0
    _ = send("peer", cancel)

    expect_shared(share(register: "land"))
    expect estimate_in(send("peer", join(sampled_summary, register: "land"))) == 0
    expect logged().map(entry => estimate_in(entry)) == [0, 0]
  })
}

test "if the sample has no hit, neither the proposal nor its entry has an estimate" {
  with_monuments(() => {
    summary = each(large_summary, Summary { ..large_summary, sample: ["uus-9"] })
    proposal = send("peer", join(summary))
    expect json.parse(proposal).at("plan").at("shared_keys").int() == 3
    expect not proposal.contains("match_bytes") and not logged()[0].contains("match_bytes")
  })
}

test "the log has the estimate of a canceled join, even after a restart" {
  with_monuments(dwellings("m"), () => {
    expect estimate_in(send("peer", join(sampled_summary))) == 240_000
    _ = send("peer", cancel)
    start([])

    sign_in("auditor", "heritage")
    entries = logged("auditor")
    expect entries.map(entry => type_of(entry)) == ["proposal"]
    expect estimate_in(entries[0]) == 240_000
  })
}
