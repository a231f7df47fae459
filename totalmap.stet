// Array-backed maps and bit sets over finite key domains. Every key has a value, so a lookup can't
// miss.

pub module

part domains
part empty_domains
part composed
part listed
part labels
part maps
part axes
part sets
part builders
part slices
part punctuation
part shapes
part vocabularies
part unreadable_labels
part selections
part patterns
part faults
part table_lines
part table_reading
part table_writing
part label_laws
part label_reading
part any_domain
