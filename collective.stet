// Group operations for a team of threads that keep their own arrays.

pub module
