// Array-backed maps and bit sets over finite key domains. Every key has a value, so a lookup can't
// miss.

pub module

// Domains, and how their keys are named.
part domains
part composed
part listed
part empty_domains
part labels
part printing

// What's built on a domain.
part maps
part axes
part sets
part builders
part slices

// Reading labels and patterns.
part shapes
part vocabularies
part unreadable_labels
part punctuation
part selections
part patterns
part faults

// Tables.
part table_lines
part table_reading
part table_writing

// These are only here for the prover.
part label_laws
part quoting_laws
part any_domain
