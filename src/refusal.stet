// Something is wrong with what the command was given.
pub data Refusal { message: Text }
