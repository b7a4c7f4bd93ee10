// Why the program has to stop, in the words that it prints as it does.
pub data Failure { message: LogLine }
