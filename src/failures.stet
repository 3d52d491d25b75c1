// Why a command failed, with the message for its user.
pub type Failure = bad_input(Text) | write_failed(Text)
