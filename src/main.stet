// join-partner --listen HOST:PORT --keeper NAME [--data DIR] [--log-quota MB]
//
// A registry node that answers its peers' join requests. README.md has the settings.
import cli
import net
import system
import tasks
import server/config
import server/listener
import server/saved_state
import server/saved_state_disk
import ./disclosures { DisclosureLog }
import ./gate { Gate, LogQuota }
import ./joining
import ./keeper { Keeper }
import ./matching { Matching, Release }
import ./registers { Registers, Snapshot }
import ./sizing
import ./state { database }
import ./talk
import ./wire

// No reply tells a peer about a register until the log has saved an entry that describes it.
claim before wire.send(_, reply) inside talk.handle_connection {
  if reply.discloses() {
    last Gate.record(passed, disclosed) returned _
      and reply.is_described_by(passed.request, disclosed)
  }
}

claim never uses listener.Connection.send except [wire.send]

// Nothing else writes to a socket, but for a parting error and the listener's own work.
claim never uses Net.write except [
  wire.send,
  talk.send_goodbye,
  listener.serve,
  listener.Connection.start_tls,
  listener.Connection.read_line,
]

// Only a keeper's messages change a register or read the log, and only the gate adds to it.
claim never uses Registers.share except [Keeper.share]
claim never uses Registers.grant except [Keeper.grant]
claim never uses Registers.update except [Keeper.update]
claim never uses DisclosureLog.excerpt except [Keeper.read_log]
claim never uses DisclosureLog.append except [Gate.record]

// Only a join reads a register's rows.
claim never uses Registers.snapshot_for except [joining.answer_rounds]

// Records are read only to size a sample's matches, to confirm a batch and to make a join's pages.
claim never uses Snapshot.count_selected except [Matching.confirm, sizing.estimate_match_bytes]
claim never uses Snapshot.next_with except [Release.next_page, sizing.estimate_match_bytes]
claim never uses sizing.estimate_match_bytes except [joining.answer_rounds]
claim never uses Matching.finish except [joining.send_matches]

data Options {
  listen: net.Address,          // where peers and keepers connect
  keepers: List<Text>,          // a name in TOKENS that may change the registers and read the log
  data: cli.File?,              // the folder for the registers and the log (data by default)
  log_quota: LogQuota = 2_000,  // the megabytes that one peer may add to the log in a day
}

Options is cli.Cli { keepers as "--keeper" }

fn read_access(options: Options) -> talk.Access {
  tokens = config.tokens_from_env("TOKENS")
  if not options.keepers.all(name => tokens.has(name)) {
    fail config.invalid("--keeper", "each keeper needs a token in TOKENS")
  }

  identity = config.identity_from_settings("NO_TLS", "TLS_CERT", "TLS_KEY")
  talk.Access { identity, tokens, keepers: options.keepers, log_quota: options.log_quota }
}

fn serve(address: net.Address, access: talk.Access) {
  has_listened = listener.serve(
    address.host,
    address.port,
    talk.options,
    port => Console.line("listening on {address.line_with_port(port)}"),
    connection => talk.handle_connection(edit connection, access),
    talk.send_goodbye,
  )
  if not has_listened { tasks.quit(1) }
}

// The exit code is 2 for a bad setting, 3 if the data is in use, 4 if it's damaged, and 1 for any
// other failure.
fn main() {
  system.private_file_modes()  // so that this machine's other users can't read what it saves
  options = cli.read<Options>("join-partner")
  access = read_access(options)
  data: Path = options.data?.path() else "data"
  with saved_state.Store = saved_state_disk.open_in(database, data) {
    database.upkeep().run(() => serve(options.listen, access))
  }
}
