// A reason to stop with exit code 2, in words for the writer.
pub data Refusal { message: Text }
