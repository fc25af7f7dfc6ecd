// A position in the server's source.
pub data Place { file: Text, line: Int, column: Int }

pub fn Place.label(self) -> Text { "{@file}:{@line}" }
