// Typed views of the fields in a six-byte frame.

pub module
