// What the check finds once the logs are closed.

pub type Verdict = scored | missing | miscopied | repeated
