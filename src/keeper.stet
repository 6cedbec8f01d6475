// What only a keeper may do.
import server/rules
import server/store
import ./lifetime
import ./protocol { Reply }
import ./refusal { Refusal }
import ./state { database }
import ./values { Caller }

pub check Keeper {}

pub fn authorize(caller: Caller, keepers: [Caller]) -> Keeper {
  claim succeeds == keepers.has(caller)

  if not keepers.has(caller) { fail Refusal.forbidden }
  Keeper {}
}

pub fn Keeper.share(self, share: protocol.Share) -> Reply {
  database.change(
    rules.no_caller(),
    (state, _) => state.registers.share(share.register, share.partners),
  )
  :shared
}

pub fn Keeper.update(self, update: protocol.Update) -> Reply {
  version = database.change(
    rules.no_caller(),
    (state, _) => state.registers.update(update.register, update.remove, update.put),
  )
  lifetime.note_update()
  :updated(protocol.Updated { version })
}

pub fn Keeper.read_log(self, after: Size) -> Reply {
  :log(store.read_state(database.state(), state => state.log.excerpt(after)))
}
