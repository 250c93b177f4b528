# The Dirty Table Duel

An HTTP service for a weekly match, in which one player spoils an invented table and another cleans it. SPEC.md has the brief, and NOTES.md has the rules.
