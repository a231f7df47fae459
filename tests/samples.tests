// The domains that the tests share.

pub type Day = mon | tue | wed
pub type Class = adult | child
