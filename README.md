# Orbit Raising Rehearsal

An HTTP service that takes trainee lunar navigators through successive engine burns. SPEC.md
describes it.
