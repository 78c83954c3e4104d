# labeltable

Compiles a router's incoming-label map into a two-level table over the 20-bit label space.
