# Interview coding query server

A research server for labeling interview passages with themes, querying them, and trying a new
coding scheme before adopting it. SPEC.md has the brief, and NOTES.md has the rules.
