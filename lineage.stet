// Family trees grown backward, and related sequences with a known history.

pub module
