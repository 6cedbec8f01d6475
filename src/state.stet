// The stored data, and the rules that every change to it has to follow.
import server/saved_state
import server/store
import ./disclosures { DisclosureLog }
import ./registers { Registers }

pub type State {
  pub registers: Registers = Registers.new(),
  pub log: DisclosureLog = DisclosureLog.new(),
}

pub State is store.Tables

pub const database = saved_state.Database<State>.new()

pub State is saved_state.Stored {
  fn rules(before: State, after: State, edit tx: saved_state.Tx) {
    log_is_kept = tx.keeps_rule("the log is never rewritten", after.log.extends(before.log))
    proved require log_is_kept
  }
}
