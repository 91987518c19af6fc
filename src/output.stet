// What a command prints, and whether all is well, which decides its exit code.
pub data Output { text: Text, is_sound: Bool }
