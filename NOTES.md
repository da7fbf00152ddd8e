# Notes

## Open questions about the spec
- **Where does a section end?** If it ended at the next label, a label that's missing would make the section above it longer, and could change its verdict. So a script with sections says separately what a heading looks like, and a section runs from its heading to the next one, labeled or not.
- **Must sections come in the script's order?** No, since one that's out of place would then fail its neighbor.
- **Are fractions numbers?** No. Placeholders capture whole numbers, in decimal or hex.

## Rules that must always hold
1. Each ordered check matches after the one before it, and an adjacent check on the very next line.
2. No two checks in an unordered group claim the same text, and a group isn't failed if there's a way to place it.
3. A forbidden fragment fails the check if it's between its neighboring matches, and nowhere else.
4. A failure in one labeled section never changes the verdict on another.
5. A reused capture matches the same value, plus its offset, and nothing else: `r1` isn't `r10`.
6. No check is skipped silently. A mistyped script is refused, and a text passes only if every check was met.
