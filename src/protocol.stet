// The messages. Each is one line of JSON, whose "type" names its case.
import json { Json }
import ./refusal { Refusal }
import ./values { Caller, Name, Row, RowId, max_batch }

pub const max_line_bytes = 4 << 20

pub type Message = hello(Hello) | share(Share) | update(Update)

pub Message is Json { tag = :member("type") }

pub data Hello { token: Text }
pub data Share { register: Name, partners: List<Caller> }

pub data Update { register: Name, remove: List<RowId> = [], put: List<Row> = [] }
  where remove.size + put.size <= max_batch, "may change at most 10,000 rows"

pub type Reply = welcome(Welcome) | shared | updated(Updated) | error(Problem)

pub Reply is Json { tag = :member("type") }

pub data Welcome { name: Caller }
pub data Updated { version: Int }
pub data Problem { code: Text, message: Text }

pub fn refused(refusal: Refusal) -> Reply {
  :error(Problem { code: refusal.name, message: refusal.explanation })
}

pub fn malformed(failure: json.Error) -> Reply {
  :error(Problem { code: "malformed", message: failure.public_message() })
}

pub fn Reply.line(self) -> Text { json.encode(self) + "\n" }
