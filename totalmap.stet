// Array-backed maps and bit sets over finite key domains. Every key has a value, so a lookup can't
// miss.

pub module

part domains, composed, listed, labels, maps, axes, sets, builders, slices, label_laws, any_domain
