// These tests run the real main on a simulated network, disk and clock.
import json
import server/scenarios { checkpoint, send_sigterm, write_bytes }

with scenarios

const node_settings: List<Str> = [
  "--listen", "127.0.0.1:8090", "--keeper", "heritage",
  "TOKENS=heritage:the-token-of-heritage,trade:the-token-of-trade,tax:the-token-of-tax",
]

fn with_node(scene: fn()) { scenarios.run(main, settings: node_settings, scene) }

// Sends a line on the named connection, which stays open. Returns the reply, which is empty if
// there wasn't one.
fn send(connection: Str, line: Str) -> Text {
  write_bytes(connection, "{line}\n", 10s).bytes().utf8_lossy().trim_end()
}

fn sign_in(connection: Str, name: Str) {
  hello = json.object().put("type", "hello").put("token", "the-token-of-{name}").finish()
  expect send(connection, hello) == json.object().put("type", "welcome").put("name", name).finish()
}

// Sends lines that should get one error and close the connection, and returns the error's code.
fn error_for(connection: Str, lines: Str) -> Text {
  reply = write_bytes(connection, "{lines}\n", 10s)
  expect reply.is_closed()
  json.parse(reply.bytes()).at("code").text()
}

const share = `{"type":"share","register":"monuments","partners":["trade"]}`

// ## Signing in

test "nothing is answered without a valid token" {
  with_node(() => {
    expect error_for("a", share) == "bad_token"
    expect error_for("b", `{"type":"hello","token":"guess"}` + "\n" + share) == "bad_token"
    expect error_for("c", `{"type":"hello","token":""}`) == "bad_token"
    expect error_for("d", "tere") == "malformed"
    expect error_for("e", "x".repeat(2_000)) == "too_long"
  })
}

test "only a keeper can share a register" {
  with_node(() => {
    sign_in("peer", "trade")
    expect error_for("peer", share) == "forbidden"
    sign_in("keeper", "heritage")
    expect send("keeper", share) == `{"type":"shared"}`
  })
}

test "a shutdown doesn't wait for an idle client" {
  with_node(() => {
    sign_in("peer", "trade")
    since = checkpoint()
    send_sigterm()
    expect since.exit_codes() == [0]
    expect checkpoint().at - since.at < 1000
  })
}
