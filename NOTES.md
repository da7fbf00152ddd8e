# Notes

## Rules that must always hold
1. Each ordered check matches after the one before it, and an adjacent check on the very next line.
2. No two checks in an unordered group claim the same text. A group isn't failed if there's a way to place it, unless it runs out of steps. A group or a run that does so fails as `gave_up`, and never passes.
3. A forbidden fragment fails the check if it's between its neighboring matches, and nowhere else.
4. A failure in one labeled section never changes the verdict on another.
5. A reuse matches the captured value plus its offset, a formula matches its exact value, and neither matches anything else: `r1` isn't `r10`. With `round`, the value is rounded once, and a half goes away from zero.
6. No line of a script is skipped silently. A mistyped script is refused, and a text passes only if every check was met.
7. A label never picks a heading by part of a word, unless it asks to with `[[..]]`.
8. An amount is never matched by part of its digits. No other number is matched by the front of a fraction, unless the pattern spells out what follows the dot.
9. An amount is never matched without its minus, and no number with a minus before its prefix is taken as positive, unless the pattern spells out that minus.
10. A mark on a symbol never counts as a word.
11. A byte order mark that begins a text never changes a verdict.

## Other rules
- A section reports only its first failure.
- A label's words are those of `[[_:word]]`, and any place in a heading where they're whole will do.
- A mark that encloses its character, as a keycap's U+20E3 does, is never part of a word, and nor are the marks after it. The U+FE0F on a keycap's digit is, so a bare `int` finds no whole number there.
- A check isn't moved to suit a later `check:` or a `not:`. So `check: a`, `not: x`, `check: b` fails on "a x a b".
- A run tries every value that its lines offer, and takes the first that fit. A label or a group keeps its match and its captures, whatever the run below it needs.
- A run that fits nowhere is blamed where it first got furthest, and none of its checks counts as having matched. One that gives up is blamed on its first check, which below a label or a group is a `next:`.
- A `not:` isn't judged if the check after it didn't match. One that's among `unordered:` lines divides them into two groups.
- If several placements of a group end equally early, each check in the script's order takes the earliest text that it can.
- In deciding whether any values could take a run further than it has already got, a formula that has one of the run's names from a line above counts as matching any number. Where none could, the run spends no steps.
- Capturing a name again replaces it from there on. A name that's captured in a `not:` or a `heading:` ends with that line.
- If the checks above the first label fail to capture a name, each section that reuses it fails as `never_captured`.
- Only a `-` just before the digits, or before the `0x` of a `hex`, is the sign of an `int` or a `hex`. A fraction needs a digit before its dot, so an `int` finds 5 in .05, as it does in 1e-5.
- A number is reused in the radix that it was captured in, and leading zeros and the case of hex digits don't count.
- A minus right after a word is a number's sign after all if the pattern spells out that word, as in `sp[[n:int]]`.
- For an `int` or a `hex`, a fraction is a dot between digits. A letter before the dot counts only in a number with `0x`, so 7 is found in file.7 but not in 0xff.7. A letter after it never does, so 0x1 is found in 0x1.f.
- An amount's first group has one to three digits if it has commas, and its fraction has no commas. Two marks in a row join nothing, so "1..5" is 1 and 5, and "1,.5" is 1 and 0.5. A dot that begins an amount is part of the number, so `.[[a:amount]]` isn't found in " .05".
- An amount has at most one minus and one currency sign, which are those nearest to its digits. So "--5" and "-$-5" are both -5.
- A minus or a currency sign is spelled out only by text that's right beside the placeholder, and not by an earlier check or across a `[[..]]`. But a minus before a prefix may be spelled out across a word's placeholder, so `-[[c:word]]$[[a:amount]]` captures 5 in "-US$5".
- A pattern that spells out the minus needn't have the currency sign before it, so `-[[a:amount]]` captures 5 in "$-5". Spelling out a hex number's first digits doesn't drop its minus, so `0x00[[a:hex]]` captures -0x10 in "-0x0010".
- A constant's fraction needs a digit on both sides of its dot, and can't be in hex. So `[[a+.5]]` is refused, and so is `[[n+1.0]]` if `n` is an `int`. A constant has no sign of its own.
- `round` only rounds if a formula and a space come before it, and spaces and one digit end the placeholder. A tab won't do for those spaces. Anywhere else it's a name, so `[[a + round -1]]` is a sum.
- A report gives a formula or an offset as it was written, once, and spells its value as the kind that it matches. A rounded value has no needless zeros either, so 5.00 is given as 5. A name has no value there if the failed check itself captures it.
- A space in a pattern may stand for nothing if the text already has a space or tab just before it, so `a [[..]] b` matches "a b".
- A report's lines and columns leave out a byte order mark that begins the text.
- A script is refused if it has no checks, or if parts of a pattern would run together, as in `[[n:int]]0`.
- In deciding whether a `#` in a `not:` or a `heading:` begins a comment, a placeholder or an anchor before it counts as other text, and spaces at the end of the line don't count. So `not: [[^]] # x` is refused, and `not: call #` isn't.
- The closest line is sought in all of the section's unmatched text, so it may be outside the region. A reused number may have its minus there on either side of a prefix that the pattern spells out.
- A report shows three lines from each end of the region, and 160 bytes of a long line.
