# wanderprint
Fires a handheld printer's nozzles as it is swept freely over a carton, and tracks which dots still
need ink. SPEC.md is the brief, and NOTES.md has the rules.
