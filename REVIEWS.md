# Reviews

## 2027-01-06, of 797ecd4
I called the package from a built program, and from another package's tests, as README.md shows.

- 30,400 random groups and runs of formulas, rounded or not, with up to 45 matches for a check, had the same matches or failed line as a brute force written apart from the project's model.
- 647,000 random accepted scripts, on text with odd signs, marks, Unicode and CRs, gave no panic, with their reports printed.
- By hand: signs and separators in amounts, malformed formulas, empty text, bans beside groups, and headings that are nested, garbled or alike.
- For time and memory: groups of up to 1,001 checks, 10,000 sections, lines of 840 KB, and texts of up to a million lines.

### Bugs, worst first
A slash separates lines.

**1. A negative amount passes as the positive one, in "-US$5".**
- Input: `check: US[[a:amount]]` / `next: US[[a]]` on "Billed US$5.00" / "Paid -US$5.00". The same happens with `$` in place of `US` in the script, and with `₹[[a:amount]]` / `₹[[a]]` on "₹5.00" and "-₹5.00".
- Right answer: a failure at line 2, as the `$` script gives on "Billed $5.00" / "Paid -$5.00". README.md says that "a minus is never passed over", as does rule 9 of NOTES.md, and it recommends just these two patterns for "US$5". Its definition of an amount has no minus in that place, but its limits don't warn of this, and "-US$5.00" is a usual way to print a negative.
- What it did: "all checks passed".

**2. A large group takes minutes to report one missing line.**
- Input: a symbol table of 100,000 lines (3.4 MB). Line i, from 0, is 16 × i in 16 hex digits and then ` T symbol_i_x`. The script has `unordered: [[_:hex]] T symbol_i_x` for i = 0, 500, … 99,500, and ends with `unordered: [[_:hex]] T nope`.
- Right answer: line 201 isn't found, within seconds. The checks share no names or text, so there's nothing to choose, and README.md has even a group that's too hard ending "after a few seconds". The same lines take 0.1 s as `check:` lines, and 0.6 s as a group with the missing one first.
- What it did: gave that verdict after 114 s. Without the last line it passes in 19 s. On a million lines, 40 such checks, evenly spread, and the missing one took 167 s.

**3. A group of two checks takes 2.7 GB before it gives up.**
- Input: `unordered: [[a:int]] [[..]] [[b:int]] [[..]] [[c:int]]` / `unordered: sum [[a]] [[b]] [[c]]`, on the numbers from 0 up in 10,000 rows of 24, and then "1 2 3" / "sum 1 2 3" (1.6 MB). That's README.md's example of a run, written as a group.
- Right answer: a pass, or `gave_up` within the "about a gigabyte" that README.md promises. It allows more only for thousands of checks.
- What it did: `gave_up`, at a peak of 2,740 MB resident. With four captures, 1,000 rows of 12 numbers (83 KB) took 3,208 MB.

### Gaps for the owner to decide
I saw each of these. README.md or NOTES.md states or implies most of them, but they could hurt a user.

Wrong text that passes:
- **Thousands parted by a space or an apostrophe.** `check: Net [[a:amount]]` / `next: Total [[a]]` passes on "Net 1 200.00" / "Total 1 999.00", and with a narrow no-break space or as "1'200.00". The limits don't mention these. An `int` does the same on "1,200" and "1,999", which README.md does mention.
- **Other negatives.** A reuse of the amount 5 matches "($5)", "-$ 5", "CHF-5" and "–$5" with an en dash, and one of 7 matches "7-". A reuse of the `int` 5 matches "-$5" and "−5".
- **Another currency.** A reuse of "$5" matches "€5".
- **A wrong invoice above a right one.** `check: Net [[n:amount]]` / `next: Tax [[n*0.1 round 2]]` passes on "Net 100" / "Tax 99" / "Net 50" / "Tax 5", since a run takes the first place where it fits.
- **Bans that miss.** `not: call #no calls` passes on "call f". A ban on an amount misses "US$5" and "1.234,56". `not: [[^]]error` misses the first line of a text that begins with a byte order mark, which neither file mentions.
- **A heading inside a section ends it.** With `heading: [[^]]fn`, `section: fn a` / `not: call` passes on "fn a" / "fn inner" / "call x".

Right text that fails, or is slow:
- **A garbled heading fails the section above it.** That same script fails as forbidden on "fn a" / "fm b" / "call x". SPEC.md says that a failure in one section never affects another.
- **A gap that ends a pattern can make a group give up.** `unordered: load [[r:word]],[[..]]` / `unordered: push [[r]]` / `unordered: end` gives up on 200,000 loads of about 90 bytes, each with its push. Without the `[[..]]` it passes in 0.5 s.
- **JSON on one line.** `check: "net":[[i:amount]],[[..]]"tax":[[i*0.0825+0.5 round 3]]`, where no tax agrees, took 1.3 s on 78 KB. On 840 KB I stopped it after a minute.

## 2027-01-06, of 01b5648
The code is the same as above, so those three bugs still stand. I looked elsewhere, calling the package from a built program.

- 20,000 random scripts of three sections. The middle one kept its verdict, matches, captures and report when the text above and below it changed, and when the label above it went missing or matched twice. CR LF for LF changed only the closest line, in 5 of them. Its quoted lines were right, and so were the regions of its bans and of checks that weren't found.
- 114 groups built from a known answer, with chains, ties, overlaps, sums and lines that begin with one another. None had a wrong verdict, though 11 gave up.
- By hand: emoji, color codes, byte order marks, control characters, odd constants, labels beside punctuation, and closest lines.
- For time and memory: long runs, long patterns that fail, many missing labels, many bans, and numbers of a million digits.

### Bugs, worst first
A slash separates lines. The numbers go on from the review above.

**4. Part of an emoji counts as a word, so wrong text passes.**
- Input: `check: [[job:word]] [[..]] started` / `next: [[job]] [[..]] done` on "▶️ build started" / "✔️ deploy done". Each emoji is spelled as usual, as a symbol and then the invisible U+FE0F. Likewise `not: [[_:int]] errors` on "⚠️3 errors", and `check: Net [[a:amount]]` / `next: [[a]]` on "Net 5" / "⚠️-$5.00".
- Right answer: all three fail, as they do without the U+FE0F. README.md says that a word is "letters, digits and underscores", and an emoji has none of those. The last two break rules 3 and 9 of NOTES.md.
- What it did: "all checks passed", each time. In the first, `job` captured the U+FE0F alone.

**5. One missing line takes over a minute to report, if its pattern is long.**
- Input: a million lines (61 MB), where line i, from 0, is `%vi = getelementptr inbounds i8, ptr %base, i64 ` and then 8 × i. The script is one line, `check: call void @f(ptr noundef %arg0, ptr noundef %arg1, …)`, with 30 arguments (602 bytes) and no placeholder.
- Right answer: line 1 isn't found, within seconds. README.md gives about a second for a missing line in a million, and names no cost for a pattern's length. The same pattern takes 0.1 s as a `not:`, or if it's on the last line.
- What it did: gave that verdict after 84 s. With 15 arguments it took 33 s, and with three (69 bytes) 8.5 s.
- Missing labels are slow too, on a small text. Take 3,000 functions (194 KB), each `define i32 @test_vector_shuffle_i(ptr %a, ptr %b, i64 %n)` / `ret`, and a script of `heading: [[^]]define` with each heading as a `section:`. It passes in 0.7 s. With `define i64` in the labels, it takes 53 s to fail, or 6 s for 1,000 functions.

**6. A long run with one wrong value takes minutes, or gives up, though it has nothing to choose.**
- Input: 100,000 lines (1.1 MB), where line i is 4 × i in hex and then `: nop`. The script is `check: [[a:hex]]: nop`, then `next: [[a+4]]: nop` and so on up to `[[a+396]]`, and last `next: [[a+401]]: nop`.
- Right answer: a failure at line 101, within seconds. Each line offers one value, and README.md warns of slow runs only where a capture follows a gap. With `next: [[a+400]]: ret` as the last line, it fails in 1.6 s.
- What it did: gave that verdict after 105 s.
- A generated script shows it at a single place. Take `check: %[[v0:word]] = start`, then `next: %[[v1:word]] = add %[[v0]]` and so on up to `v9999`. It passes in 0.04 s on "%t0 = start" / "%t1 = add %t0" and so on (198 KB). With "%t9999 = add %t0" as the last line, it took 35 s and 3.1 GB, and blamed line 1 as `gave_up`. README.md promises "a few seconds, and up to about a gigabyte", and allows more only for groups.

### Gaps for the owner to decide
I saw each of these, and the review above has none of them.

Wrong text that passes:
- **README.md's way to match a fraction loses zeros and signs.** `check: Paid [[a:int]].[[b:int]]` / `next: Due [[a]].[[b]]` passes on "Paid 12.05" / "Due 12.5", and on "Paid 0.50" / "Due -0.50". Each `int` keeps its rules, but README.md recommends that pattern with no warning.
- **A color code hides a minus or a number,** since it ends in the letter m. A reuse of the amount 5 matches a red "-$5.00", which follows ESC `[31m`, and `not: [[_:int]] errors` misses a red "3 errors". That reuse also matches "Total____-5.00" and "残高-5".
- **A spelled-out `0x` passes over a minus.** `check: a 0x[[a:hex]]` / `next: 0x[[a]]` passes on "a 0x10" / "-0x10".
- **A dot ends a name.** `check: def %[[r:word]]` / `check: use %[[r]]` passes on "def %x.1" / "use %x.2". If the real section is missing, `section: fn sum` picks "fn sum.cold", and `section: .text` picks ".rela.text".
- **A ban at the top doesn't cover the sections.** `heading: [[^]]fn` / `not: panic` / `section: fn a` / `check: ret` passes on "fn a" / "panic" / "ret".
- **No ban reaches inside a group.** With `not: x` both above and below `unordered: b` / `unordered: c`, an "x" between "b" and "c" passes.
- **Other slips turn a ban off.** `not: call // no calls` passes on "call f". So do FileCheck's `not: {{call|jmp}}`, and `not: call` with a no-break space after it.

Right text that fails, or is slow:
- **A correct sum of ten items can give up.** Ten checks such as `unordered: item [[a:amount]]`, and `unordered: total [[a+b+c+d+e+f+g+h+i+j]]`, pass at once on "item 1" to "item 10" and "total 55". With "subtotal 3" after the second item, they give up, unless the total has `[[^]]`. A chain of 12 checks such as `unordered: [[b]] -> [[c:word]]` gave up too, on a shuffled path of 2,000 edges.
- **`[[^]]` makes a search about 50 times slower.** Thirty bans such as `not: [[^]]error7` take 12 s on the text of bug 5, and 0.2 s without the anchor.

Reports that mislead:
- **The closest line may not be the near miss.** Where `Total [[a]]` wants 100, "Total 100,999.37" is shown in place of "Total 100.01". Where `store r1, [[n+8]]` wants 24, "store r1, 00000999" is shown in place of "store r2, 00000024".
