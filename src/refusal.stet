// Why a request was refused. The client gets "ERR" and the case's name, which README.md lists too.
pub type Refusal =
  | unknown    // There's no such command.
  | bad        // An argument is missing, malformed or out of range.
  | token      // The token is wrong.
  | throttled  // This address has tried too many wrong tokens.
  | denied     // The client isn't signed in as someone who may do that.
  | exists     // Something on this rack already has that name.
  | missing    // There's no such garment or sale, or no such offer in the quoted tick.
  | sold       // A garment in the new bundle has been sold.
  | unissued   // The quoted tick hasn't been issued.
  | expired    // The quoted tick has expired.
  | price      // The quoted price isn't the one in the quoted tick.
  | empty      // There's nothing left to sell.
  | running    // The rack can't be cleared until the sale is paused and its ticks have expired.
  | paid       // A sale that's paid can't be canceled.
  | canceled   // A sale that's canceled can't be marked.
  | full       // The rack has no room for another.

// A client that sends an unknown command may be speaking another protocol, so its later lines
// mustn't run as commands.
pub fn Refusal.ends_connection(self) -> Bool { self is :unknown | :token | :throttled }
