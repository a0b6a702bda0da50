# The Aunts Count Blushes

A logic puzzle for the browser, written in Stet. SPEC.md has the brief.
