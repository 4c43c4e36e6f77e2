// Why a request was refused. The client gets "ERR" and the case's name.
pub type Refusal =
  | unknown  // There's no such command.
  | bad      // An argument is missing, malformed or out of range.
  | exists   // Something on this rack already has that name.
  | full     // The rack has no room for another.
