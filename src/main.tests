// Signing in, and a keeper's updates. The scenes about joins are in scenes/, by subject.
import json
import tasks
import server/scenarios { checkpoint, send_sigterm }
import ./scenes/messages { share, update }
import ./scenes/node { error_for, send, sign_in, with_monuments, with_node }

with scenarios

// ## Signing in

test "nothing is answered without a valid token" {
  with_node(() => {
    expect error_for("a", share()) == "bad_token"
    expect error_for("b", `{"type":"hello","token":"guess"}` + "\n" + share()) == "bad_token"
    expect error_for("c", `{"type":"hello","token":""}`) == "bad_token"
    expect error_for("d", "tere") == "malformed"
    expect error_for("e", "x".repeat(2_000)) == "too_long"
  })
}

test "only a keeper can share a register" {
  with_node(() => {
    sign_in("peer", "trade")
    expect error_for("peer", share()) == "forbidden"
    sign_in("keeper", "heritage")
    expect send("keeper", share()) == `{"type":"shared"}`
  })
}

test "a shutdown doesn't wait for an idle client" {
  with_node(() => {
    sign_in("peer", "trade")
    since = checkpoint()
    send_sigterm()
    expect since.exit_codes() == [0]
    expect checkpoint().at - since.at < 1000
  })
}

// ## Updates

test "only a keeper can update a register, and only one that exists" {
  with_monuments(() => {
    expect error_for("peer", update([("m9", "uus-9")])) == "forbidden"
    expect error_for("keeper", `{"type":"update","register":"land"}`) == "no_register"
  })
}

test "updates that arrive at once each make a version of their own" {
  with_monuments(() => {
    for i in 0..3 { sign_in("keeper-{i}", "heritage") }
    replies = simulate(only: [], () => {
      tasks.map_index(3, i => send("keeper-{i}", update([("n{i}", "uus-9")])))
    })

    expect replies.map(reply => json.parse(reply).at("version").int()).sorted() == [2, 3, 4]
  })
}
