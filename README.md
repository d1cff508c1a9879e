# hunt

Lets test benches share a search for the first bad firmware build. SPEC.md is the brief.
