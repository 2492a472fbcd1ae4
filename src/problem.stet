// A failure whose message is already in the user's words.
pub data Problem { message: Text }
