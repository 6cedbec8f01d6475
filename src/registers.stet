// The registers that this node holds, and who may join against each.
import server/store
import ./values { Caller, Name }

data Header { partners: List<Caller> = [] }

pub type Registers { headers: store.Table<Name, Header> = store.Table() }

pub Registers is store.Tables

pub fn Registers.new() -> Registers { Registers {} }

pub fn Registers.is_shared_with(self, register: Name, peer: Caller) -> Bool {
  @headers.get(register) is some(header) and header.partners.has(peer)
}

// Replaces a register's partners, and creates the register if it's new.
pub fn Registers.share(edit self, register: Name, partners: List<Caller>) {
  var header = @headers.get(register) else Header {}
  header.partners = partners
  @headers.put(register, header)
}
