# A Lawn of Eels

A tank of shy garden eels, written in Stet. SPEC.md has the brief.
