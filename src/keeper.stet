// What only a keeper may do.
import server/config
import server/rules
import server/saved_state
import server/store
import ./lifetime
import ./protocol { Reply }
import ./refusal { Refusal }
import ./registers { Registers }
import ./selection { Fields }
import ./state { database }
import ./values { Caller }

pub check Keeper {}

pub fn authorize(caller: Caller, keepers: [Caller]) -> Keeper {
  claim succeeds == keepers.has(caller)

  if not keepers.has(caller) { fail Refusal.forbidden }
  Keeper {}
}

pub fn Keeper.share(self, share: protocol.Share) -> Reply {
  claim if succeeds { saved_state.Database.change returned _ }

  database.change(rules.no_caller(), (state, _) => {
    claim every peer: Caller {
      state.registers.is_shared_with(share.register, peer) == share.partners.has(peer)
    }

    claim state.registers.has_filters_off(share.register) == match share.filters {
      some(are_on) => not are_on
      none => (old state).registers.has_filters_off(share.register)
    }

    state.registers.share(share.register, share.partners, share.filters)
  })

  :shared
}

pub fn Keeper.grant(self, grant: protocol.Grant, tokens: config.Tokens) -> Reply {
  claim if succeeds { saved_state.Database.change returned _ }

  has_token = tokens.has(grant.partner)
  database.change(rules.no_caller(), (state, _) => {
    claim if succeeds {
      has_token and match grant.fields {
        :only(listed) =>
          identical(state.registers.grant_of(grant.register, grant.partner), some(listed))
        :unlimited(_) => state.registers.grant_of(grant.register, grant.partner) is none
      }
    }

    fields: Fields? = if grant.fields is :only(listed) { listed } else { none }
    state.registers.grant(grant.register, grant.partner, fields)

    // An unknown register is reported first, and failing here undoes the change.
    if not has_token { fail Refusal.no_caller }
  })

  :granted
}

pub fn Keeper.update(self, update: protocol.Update) -> Reply {
  claim if succeeds { saved_state.Database.change returned _ }

  version = database.change(rules.no_caller(), (state, _) => {
    claim Registers.update.calls.size == 1
    claim before Registers.update(_, register, remove, put) {
      register == update.register and remove == update.remove and identical(put, update.put[..])
    }

    state.registers.update(update.register, update.remove, update.put)
  })

  lifetime.note_update()
  :updated(protocol.Updated { version })
}

pub fn Keeper.read_log(self, after: Size) -> Reply {
  :log(store.read_state(database.state(), state => state.log.excerpt(after)))
}
