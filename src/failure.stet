// As with env and timeout, 125 means that this program failed, and not the one that it stands for.
pub const own_exit_code: u8 = 125

// Why a command can't go on, in words for its user.
pub data Failure { message: Text, exit_code: u8 = own_exit_code }
