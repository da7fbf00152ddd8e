# Reviews

## 2027-01-06, of 797ecd4
I called the package from a built program, and from another package's tests, as README.md shows.

- 30,400 random groups and runs of formulas, rounded or not, with up to 45 matches for a check, had the same matches or failed line as a brute force written apart from the project's model.
- 647,000 random accepted scripts, on text with odd signs, marks, Unicode and CRs, gave no panic, with their reports printed.
- By hand: signs and separators in amounts, malformed formulas, empty text, bans beside groups, and headings that are nested, garbled or alike.
- For time and memory: groups of up to 1,001 checks, 10,000 sections, lines of 840 KB, and texts of up to a million lines.

### Bugs, worst first
A slash separates lines.

**1. A negative amount passes as the positive one, in "-US$5".**
- Input: `check: US[[a:amount]]` / `next: US[[a]]` on "Billed US$5.00" / "Paid -US$5.00". The same happens with `$` in place of `US` in the script, and with `₹[[a:amount]]` / `₹[[a]]` on "₹5.00" and "-₹5.00".
- Right answer: a failure at line 2, as the `$` script gives on "Billed $5.00" / "Paid -$5.00". README.md says that "a minus is never passed over", as does rule 9 of NOTES.md, and it recommends just these two patterns for "US$5". Its definition of an amount has no minus in that place, but its limits don't warn of this, and "-US$5.00" is a usual way to print a negative.
- What it did: "all checks passed".

**2. A large group takes minutes to report one missing line.**
- Input: a symbol table of 100,000 lines (3.4 MB). Line i, from 0, is 16 × i in 16 hex digits and then ` T symbol_i_x`. The script has `unordered: [[_:hex]] T symbol_i_x` for i = 0, 500, … 99,500, and ends with `unordered: [[_:hex]] T nope`.
- Right answer: line 201 isn't found, within seconds. The checks share no names or text, so there's nothing to choose, and README.md has even a group that's too hard ending "after a few seconds". The same lines take 0.1 s as `check:` lines, and 0.6 s as a group with the missing one first.
- What it did: gave that verdict after 114 s. Without the last line it passes in 19 s. On a million lines, 40 such checks, evenly spread, and the missing one took 167 s.

**3. A group of two checks takes 2.7 GB before it gives up.**
- Input: `unordered: [[a:int]] [[..]] [[b:int]] [[..]] [[c:int]]` / `unordered: sum [[a]] [[b]] [[c]]`, on the numbers from 0 up in 10,000 rows of 24, and then "1 2 3" / "sum 1 2 3" (1.6 MB). That's README.md's example of a run, written as a group.
- Right answer: a pass, or `gave_up` within the "about a gigabyte" that README.md promises. It allows more only for thousands of checks.
- What it did: `gave_up`, at a peak of 2,740 MB resident. With four captures, 1,000 rows of 12 numbers (83 KB) took 3,208 MB.

### Gaps for the owner to decide
I saw each of these. README.md or NOTES.md states or implies most of them, but they could hurt a user.

Wrong text that passes:
- **Thousands parted by a space or an apostrophe.** `check: Net [[a:amount]]` / `next: Total [[a]]` passes on "Net 1 200.00" / "Total 1 999.00", and with a narrow no-break space or as "1'200.00". The limits don't mention these. An `int` does the same on "1,200" and "1,999", which README.md does mention.
- **Other negatives.** A reuse of the amount 5 matches "($5)", "-$ 5", "CHF-5" and "–$5" with an en dash, and one of 7 matches "7-". A reuse of the `int` 5 matches "-$5" and "−5".
- **Another currency.** A reuse of "$5" matches "€5".
- **A wrong invoice above a right one.** `check: Net [[n:amount]]` / `next: Tax [[n*0.1 round 2]]` passes on "Net 100" / "Tax 99" / "Net 50" / "Tax 5", since a run takes the first place where it fits.
- **Bans that miss.** `not: call #no calls` passes on "call f". A ban on an amount misses "US$5" and "1.234,56". `not: [[^]]error` misses the first line of a text that begins with a byte order mark, which neither file mentions.
- **A heading inside a section ends it.** With `heading: [[^]]fn`, `section: fn a` / `not: call` passes on "fn a" / "fn inner" / "call x".

Right text that fails, or is slow:
- **A garbled heading fails the section above it.** That same script fails as forbidden on "fn a" / "fm b" / "call x". SPEC.md says that a failure in one section never affects another.
- **A gap that ends a pattern can make a group give up.** `unordered: load [[r:word]],[[..]]` / `unordered: push [[r]]` / `unordered: end` gives up on 200,000 loads of about 90 bytes, each with its push. Without the `[[..]]` it passes in 0.5 s.
- **JSON on one line.** `check: "net":[[i:amount]],[[..]]"tax":[[i*0.0825+0.5 round 3]]`, where no tax agrees, took 1.3 s on 78 KB. On 840 KB I stopped it after a minute.
