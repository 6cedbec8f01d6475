// Handles one connection: it signs the client in, and then answers each message.
import error
import json
import net
import tls { Tls }
import server/auth_throttle
import server/config
import server/listener
import server/slots
import ./gate { LogQuota }
import ./joining
import ./keeper
import ./protocol
import ./refusal { Refusal }
import ./registers { Registers }
import ./values { Caller, max_line_bytes }
import ./wire

const max_hello_bytes = 1_024  // A stranger can't make the node hold a long line.
const max_connections_per_caller = 16

pub const options: listener.Options = listener.Options {
  idle_timeout: 5m,
  request_read_timeout: 2m,
  shutdown_timeout: 4s,
  files_per_connection: 0,
  memory_per_connection: 2 * max_line_bytes,
}

pub data Access {
  identity: tls.Identity?,  // none if the operator chose to serve without TLS
  tokens: config.Tokens,
  keepers: List<Caller>,
  log_quota: LogQuota,
}

// Every error closes the connection, so the messages that were sent after a refused one never run.
pub fn handle_connection(edit connection: listener.Connection, access: Access) {
  if access.identity is some(identity) {
    connection.start_tls(socket => Tls.accept(socket, identity, [], none) is :secured)
  }

  converse(edit connection, access) catch e {
    reply = match e {
      listener.EndReason(reason) => fail reason
      json.Error(failure) => protocol.malformed(failure)
      Refusal(refusal) => protocol.refused(refusal)
      error.Error(failure) => {
        Log.line("can't use the store: {failure}")
        protocol.refused(:unavailable)
      }
    }

    wire.send(edit connection, reply)
  }
}

fn converse(edit connection: listener.Connection, access: Access) {
  // Every permission is tested for the caller who signed in, and for nobody else.
  claim before keeper.authorize(who, keepers) {
    last sign_in returned name and who == name and keepers == access.keepers
  }

  claim before Registers.snapshot_for(_, _, peer) { last sign_in returned name and peer == name }

  caller = sign_in(edit connection, access.tokens)
  slots.try_run(caller_limit(), caller, () => answer_messages(edit connection, caller, access))
    else fail Refusal.busy
}

// The listener never evicts a client that has signed in, so one caller mustn't be able to fill it.
fn caller_limit() -> slots.Limit {
  half = options.effective_max_connections().ceil_div(2)
  slots.Limit { name: "connections", max_per_key: min(max_connections_per_caller, half) }
}

fn answer_messages(edit connection: listener.Connection, caller: Caller, access: Access) {
  wire.send(edit connection, :welcome(protocol.Welcome { name: caller }))
  loop {
    reply = match wire.receive(edit connection) {
      :share(share) => keeper.authorize(caller, access.keepers).share(share)
      :grant(grant) => keeper.authorize(caller, access.keepers).grant(grant, access.tokens)
      :update(update) => keeper.authorize(caller, access.keepers).update(update)
      :log(position) => keeper.authorize(caller, access.keepers).read_log(position.after)
      :join(join) => {
        joining.run(edit connection, caller, join, access.log_quota)
        continue
      }
      else => fail Refusal.out_of_turn
    }

    wire.send(edit connection, reply)
  }
}

fn sign_in(edit connection: listener.Connection, tokens: config.Tokens) -> Caller {
  claim if succeeds {
    last wire.receive returned message
      and message is :hello(hello)
      and last auth_throttle.verify_token_text(_, token, listed) returned verdict
      and token == hello.token
      and identical(listed, tokens)
      and verdict is :valid(name)
      and name == result
  }

  :hello(hello) = wire.receive(edit connection, max_hello_bytes) else fail Refusal.bad_token
  match auth_throttle.verify_token_text(connection.socket, hello.token, tokens) {
    :valid(name) => name
    :invalid => fail Refusal.bad_token
    :try_later => fail Refusal.busy
  }
}

pub fn send_goodbye(socket: net.Conn, reason: listener.EndReason) {
  refusal: Refusal = match reason {
    :full => :busy
    :too_long => :too_long
    :draining | :idle | :stopped(_) | :closed | :aborted => return
  }

  _ = Net.write(socket, protocol.refused(refusal).line())
}
