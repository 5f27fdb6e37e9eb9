// What the server says. A reply is some indented lines, and then one that begins with OK or ERR.

pub data Reply { summary: Text, lines: List<Text> = [] }

pub fn Reply.text(self) -> Text { "{@lines.map(line => "  {line}\n").join("")}OK {@summary}\n" }

pub type Reason =
  | unknown     // There's no such command.
  | usage       // The command's words are wrong.
  | exists      // The notebook has that already.
  | missing     // The notebook has no such thing.
  | sex         // A sire isn't male, a dam isn't female, or a breeder is unsexed.
  | impossible  // The records would contradict each other.
  | unhealthy   // The pairing could produce a combination that's marked unhealthy.
  | closed      // The season is over.
  | needed      // Other records depend on it.
  | full        // The notebook has no room for more of those.
  | down        // The server couldn't finish the request.

pub data Refusal { reason: Reason, message: Text }

pub fn Refusal.new(reason: Reason, message: Str) -> Refusal { Refusal { reason, message } }

pub fn Refusal.text(self) -> Text { "ERR {@reason.name}: {@message}\n" }
