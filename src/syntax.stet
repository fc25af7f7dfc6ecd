// The server's validators and their helpers, as Go hands them over.

// `name` is the file's path below the server's folder.
pub data SourceFile { name: Text, contents: List<u8> }

pub data Program { files: List<Text> }
