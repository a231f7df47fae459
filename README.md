# totalmap
A Stet package of array-backed maps and bit sets over finite key domains, in which every key has a
value and lookups cannot miss.
