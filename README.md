# unearth

Recovers a readable rule table from decision code that can only be called. SPEC.md describes it.
