// Why a message was refused. The client gets the case's name and its explanation.
pub table Refusal | explanation: Str {
  bad_token       | "the first message must be a hello with a valid token"
  forbidden       | "only a keeper may do that"
  no_register     | "there's no such register, or it isn't shared with you"
  no_caller       | "no token has that name"
  no_field        | "your grant on this register doesn't cover the join's fields and conditions"
  no_filters      | "this register's filters are off, so join by keys or by rows"
  out_of_turn     | "that message can't be sent at this point"
  too_many_rows   | "the batches name more rows than the join request said you have"
  too_long        | "the line is too long"
  expired         | "the request has been open for too long, so begin it again"
  over_quota      | "you have used up your share of the disclosure log for the day"
  busy            | "there's no room for that now, so try again later"
  unavailable     | "the node couldn't use its storage, and a change may or may not have been saved"
}
