// Why a run wrote no books. Each case has its own exit code, and holds the message for the user.

pub type Failure = bad_input(Text) | cannot_read(Text) | cannot_write(Text)
