// Why a request was rejected. The client gets "ERR" and the case's name.
pub type Rejection =
  | unknown  // It isn't a command, or not one that can be sent now.
  | bad  // An argument is missing or malformed.
  | denied  // The token is wrong.
  | try_later  // There have been too many wrong tokens.
  | ahead  // The client says that it has an event that doesn't exist yet.
  | too_long  // The message is over the size limit, or has too many passages.
  | over_quota  // The sender has used up their share of the storage.
  | no_room  // The sender isn't in a room with that name.
  | not_open  // The command applies to nothing that's open with that number, or to no such author.
  | not_found  // The sender sent no message with that number, or it doesn't have the term.
  | outdated  // The message's room has other members now, or its readers weren't saved.
  | too_many  // The sender has to lift one of their secrets before they mark another.
