# textcheck

textcheck is a Stet package that checks a long text against a short script. It's for testing code generators and reports, where only a few lines in thousands matter. A script says which fragments have to appear, which have to be on adjacent lines, which may come in any order and which mustn't appear in between. It can also capture a word or a number, and demand the same value, or one that's worked out from it, further on.

## Checking a text
Add the package to your project with `stet add DIR local/textcheck`, where DIR is this folder. Then put this in a file such as tests/output.tests, and run `stet test`:

```stet
import local/textcheck

const script = `
  check: load [[r:word]], [sp+[[at:int]]]
  not: call
  check: store [[r]], [sp+[[at+8]]]
  next: ret
  `

test "the value is stored in the next slot" {
  textcheck.assert(script, "load r1, [sp+16]\nnop\nstore r1, [sp+24]\nret\n")
}
```

The script finds a load, and captures its register as `r` and its offset as `at`. It then wants a store of that register 8 bytes further on, with no call before it and a `ret` on the next line.

If the text has `[sp+20]` in place of `[sp+24]`, the test stops with:

```
script line 3: this wasn't found
       3 | check: store [[r]], [sp+[[at+8]]]
searched from 1:17 to 5:1:
       1 | load r1, [sp+16]
       2 | nop
       3 | store r1, [sp+20]
       4 | ret
captures:
  r = r1 (script line 1)
  at = 16 (script line 1)
formulas:
  at+8 = 24
closest line:
       3 | store r1, [sp+20]
```

`assert` is only for tests. A program uses the other calls, as demo/main.stet does.

| Call | What it does |
|-|-|
| `assert(script, text)` | It stops a test, and prints the report, unless every check is met. |
| `verify(script, text)` | It fails with a `Report` unless every check is met, or with a `ScriptError` if the script is mistyped. |
| `Script.parse(script)` | It reads a script, or fails with a `ScriptError`. |
| `script.check(text)` | It returns a `Report`, which has `passed()`, `failures()` and a verdict on each section, with its matches and captures. A failure has the values of its check's `formulas`. `"{report}"` is the text above. |

The next three parts say how to write a script. [Limits](#limits) lists where one may not do what you expect, and the last two parts say [what's proved](#whats-proved) and [what's only tested](#whats-only-tested).

## Scripts
Each line of a script is blank, a comment that begins with `#`, or one of these, where P is a pattern. Anything else is refused.

| Line | What it asks |
|-|-|
| `check: P` | P appears after the previous match. It and the `next:` lines below it are a run, which takes the first place where they all fit. |
| `next: P` | P is on the line after the previous match. Consecutive ones below a label or a group are a run too, which has just that one place to fit. |
| `unordered: P` | Consecutive ones form a group, and match in any order without sharing any text. Of the ways to place them, the one that ends earliest is taken. |
| `not: P` | P isn't between the matches before and after it, or the edge of the section if there's none. |
| `heading: P` | Every line that matches P begins a section. These come first, and a script with sections needs at least one. |
| `section: P` | The checks below apply to the one section whose heading matches the label P, up to the next heading. |

A comment needs a line of its own, since a `#` in a pattern is part of it. That would turn a ban (a `not:`) off, so a `not:` or a `heading:` is refused if it has a `#` after other text, with a space or tab on both sides. Write `[["#"]]` if you mean one.

Sections may come in any order in the text, and each gets its own verdict. The checks before the first `section:` are called the top, and apply to the text above the first heading. Every section can reuse what the top captures, but not what another section does.

A section fails if its label matches no heading, or more than one. A label matches whole words, so `section: sum:` doesn't pick "checksum:", and `section: fn sum` doesn't pick "fn sum2". A `[[..]]` at either end of the label lifts that rule for that end. Every other kind of line matches fragments.

The lines of a script and of a text end with LF or CR LF. Any other CR is an ordinary character in a text, but a script that has one is refused, unless that's within a pattern's `[["…"]]`. One byte order mark (U+FEFF) at the very start of a text isn't part of its first line, though the positions of matches count its three bytes. Anywhere else it's an ordinary character.

## Patterns
A pattern matches a fragment of one line, so `ret 1` is found in `ret 10`, and `ret 1[[$]]` isn't. Matching is case-sensitive, and a space stands for any run of spaces and tabs.

| Placeholder | What it matches |
|-|-|
| `[[name:word]]` | Letters, digits and underscores, which it captures. |
| `[[name:int]]` | A whole number of any size, such as `-12`, which it captures. |
| `[[name:hex]]` | A hex number, with or without `0x`, such as `ff` or `-0x14`, which it captures. |
| `[[name:amount]]` | An amount of any size, such as `-$1,200.50` or `.05`, which it captures. |
| `[[_:word]]` | The same for any of the four kinds, without capturing. |
| `[[name]]` | The same word, or a number with the same value. |
| `[[name+4]]`, `[[name-0x10]]` | The number at that offset. |
| `[[net+tax]]`, `[[base+i*8]]` | The number that the formula comes to. |
| `[[net*0.0825 round 2]]` | The amount that it comes to, rounded to that many places. |
| `[[..]]` | Any text within the line, and as little as will do. |
| `[[^]]`, `[[$]]` | The start and the end of the line. A space beside one may also stand for nothing. |
| `[["text"]]` | Exactly that text, such as `[["[["]]` or an indent. |

A placeholder takes a whole word or number, so `r1` isn't found in `r10`, nor the number `5` in `-5` or `1.5`. To take part of one, spell out what it touches, as in `r[[n:int]]` or `[[name]]_exit`.

Use an `amount` for a number that may have a fraction, or commas between its thousands. After an `int` or a `hex`, a dot that ends the pattern or comes just before `[[..]]` is a full stop, and can't have a digit from 0 to 9 after it. So `Paid [[n:int]].` isn't found in "Paid 12.50".

A mark, such as an accent or the invisible U+FE0F in ⚠️, is part of a word only if the character that it's on is. The emoji ℹ is never part of a word, and a digit in a keycap is still a digit.

## Amounts and formulas
This script checks that an invoice adds up:

```stet
const invoice = `
  check: [[qty:int]] x [[price:amount]] = [[qty*price]]
  check: Net [[net:amount]]
  next: Tax [[net*0.0825 round 2]]
  next: Total [[net+net*0.0825 round 2]]
  `

test "the invoice adds up" {
  text = "Chairs 3 x $411.50 = $1,234.50\nNet $1,234.50\nTax $101.85\nTotal $1,336.35\n"
  textcheck.assert(invoice, text)
}
```

If the tax is a cent too low, the report ends with:

```
captures:
  qty = 3 (script line 1)
  price = 411.5 (script line 1)
  net = 1234.5 (script line 2)
formulas:
  net*0.0825 round 2 = 101.85
closest line:
       3 | Tax $101.84
```

**A formula** begins with a name, and joins captured numbers and constants with `+`, `-` and `*`. Multiplying comes first, and there are no brackets. If any of its names is an amount, it matches an amount, and its constants may have fractions, as in `[[qty*price-0.50]]`. Otherwise it matches the kind of its first name. It works wherever a reuse does.

**To round,** end a formula, an offset or a lone name with `round` and one digit for the decimal places, as in `[[net*0.0825 round 2]]`. `round` needs a space on each side, and one of the names has to be an amount. The whole is worked out exactly, and then rounded once. A half goes away from zero, so to two places 0.125 is 0.13 and -0.125 is -0.13. The number in the text isn't rounded, so where 201.66 is wanted, "201.660" matches and "201.66135" doesn't. `round` can still be a name.

**An amount** has digits, either plain or with commas between groups of three, and may have a dot and more digits. It may begin at the dot, unless a word or another dot comes just before that. It may have one of `$ € £ ¥` in front, and a minus (`-` or `−`) on either side of that sign or just before the number. A minus right after a word is a dash. Amounts are compared by exact value, so commas, needless zeros and the currency sign don't count.

All the digits that single commas or dots join are one number, and the placeholder takes all of it or none, whatever the pattern spells out. So there's no amount in 1,23 or 1.2.3, and a pattern such as `[[a]].50` is refused. A pattern may spell out the currency sign or the minus, which then isn't part of the value, but a minus is never passed over. In "-$5", `[[a:amount]]` captures -5, `-$[[a:amount]]` captures 5, and `$[[a:amount]]` isn't found.

**A minus before a prefix** makes the number negative, even if the placeholder begins after it. For an amount, a prefix is any of Unicode's currency signs, with up to three capitals from A to Z before it. For a `hex`, it's `0x` or `0X`. So `US[[a:amount]]` captures -5 in "-US$5", `[[a:amount]]` does in "-₹5", and `0x[[a:hex]]` captures -0x10 in "-0x10". Here too, a minus doesn't count if the pattern spells it out, or if it's right after a word, as in "[rbp-0x10]".

## Limits

### Numbers that are misread
Most of these can let wrong text pass.
- **A comma ends an `int`,** even between thousands. So `subtotal [[n:int]]` and then `total [[n]]` pass on "subtotal 1,200" and "total 1,999". Use an `amount`, or spell out what follows the number, as in `[[n]][[$]]` or `[[n]],[[m]]`.
- **Two `int`s don't make a fraction.** They lose its zeros and its sign, so `[[a:int]].[[b:int]]` takes "12.05" to be the same as "12.5", and "0.50" the same as "-0.50". Use an `amount`.
- **A space or an apostrophe ends an amount,** and so does a no-break space. So "1 200.00", "1 999.00" and "1'200.00" are all read as 1.
- **Commas are only understood between thousands.** There's no amount in "1.234,56" or "10,20,30". "1,234" is over a thousand, and "100,200" is one amount.
- **Some ways to write a negative amount aren't understood.** "(7)" and "7-" are both 7. "-$ 5" is 5, because of its space, and so is "–$5" with an en dash. Letters without a currency sign aren't a prefix, so `CHF[[a:amount]]` captures 5 in "-CHF5".
- **A minus right after a word is a dash.** So there's a positive 5 in "CHF-5", "Total____-5.00" and "残高-5".
- **Only `-` is a sign for an `int` or a `hex`.** With a Unicode minus, "−5" is 5 and "−0x10" is 0x10. An `int` is also 5 in "-$5".
- **A color code ends in a letter,** so it hides a minus or a number that's just after it. After ESC `[31m`, "-$5.00" is 5, and `not: [[_:int]] errors` misses "3 errors". Turn colors off, or remove them first.
- **Currencies aren't compared,** so a reuse of "$5" matches "€5".
- **A bare `[[a:amount]]` finds nothing in "US$5",** since it has to take the `$` and then touches a word. Write `US[[a:amount]]` or `$[[a:amount]]`.
- **There's just one way to round.** Halves never go to the even digit, so a text that rounds 0.125 to 0.12 won't match. Nothing is rounded without `round`, and part of a formula can't be. To add up lines that were each rounded, capture them.

### Checks that match other text
- **A run passes over the places where it doesn't fit.** `check: Net [[n:amount]]` and `next: Tax [[n*0.1 round 2]]` pass on a wrong invoice that has a right one below it. With `check:` for `next:`, the first net is kept, though its tax may then be on any later line.
- **A dot ends a word.** `check: def %[[r:word]]` and `check: use %[[r]]` pass on "def %x.1" and "use %x.2". Likewise `section: fn sum` picks "fn sum.cold", and fails if there's a "fn sum" too, since both match. `section: .text` picks ".rela.text". Spell out what's beside the word, as in `section: fn sum[[$]]`.

### Bans that miss
- **A slip in a ban's pattern turns it off.** `not: call #no calls`, `not: call // no calls` and FileCheck's `not: {{call|jmp}}` are all taken as plain text, and so pass on "call f". So does `not: call` with a no-break space (U+00A0) after it.
- **A ban at the top doesn't cover the sections.** Repeat it in each one.
- **No ban reaches inside a group.** With `not: x` both above and below a group, an "x" between the group's matches passes.
- **A ban on an amount misses whatever isn't read as one,** such as "US$5" and "1.234,56".

### Sections
- **A heading that matches no `heading:` joins the section above it,** along with its text, and can change that section's verdict. So make `heading:` loose enough to match a heading that's been garbled.
- **Sections don't nest.** Any line that matches a `heading:` ends the section above it, so a ban in a function doesn't reach past the heading of an inner one.
- **Two labels may pick the same heading.** That isn't reported, and each is judged separately.

### The closest line
The closest line is the one that needs the fewest bytes changed, though any that's within one character of matching comes first. It isn't always the line that you'd pick.
- **A reused number counts in its usual spelling,** so leading zeros can hide a near miss. Where `store r1, [[n+8]]` wants 24, "store r1, 00000999" is shown in place of "store r2, 00000024".
- **Anchors and the ends of words are ignored.** Where `Total [[a]]` wants 100, "Total 100,999.37" may be shown in place of "Total 100.01".
- **The pick is rougher in a large text.** Finding the line takes a step for each byte of the pattern times each byte of the section, or of the headings for a missing label. A report has 400 million steps, which are shared equally by the top and the script's sections. Where a failure would need more than its share, only the lines that have most of the pattern's triples of bytes are compared. So a script of one 70-byte check gets a rough pick above about 6 MB. That doesn't affect which lines count as within a character of matching, and those still come first.

### Time and memory
These times are for an optimized build. A development build can take ten times as long. Most scripts take a second or two on a million lines, or less. The programs in test/ time these, among others:

| Text | Script | Time |
|-|-|-|
| A million lines of loads and pushes (21 MB) | Ordered checks, a ban, a run or a group | 0.02 to 1.5 s |
| The same | A thousand sections that pass, or that fail | 0.5 to 1 s |
| The same, as one long line | A missing pattern with two gaps | 1.5 s |
| A million lines of invoices | A check or a ban on an amount or a formula, rounded or not | Up to 1 s |
| The same | A run whose formula is wrong for all but the last invoice | 2 to 3 s |
| A million lines of compiler output (61 MB) | A missing line of 600 bytes | Under 1 s |
| A table of 100,000 symbols | A group of 200 of them, and the same with one that's missing | 0.05 s and 0.4 s |
| 3,000 functions | 3,000 missing labels | 2 to 3 s |

**A group or a run can give up.** Placing one is a search, which fails as `gave_up` after `max_group_steps` steps, even if there is a way to place it. A run has that many at each place that it tries. To search for longer or less long, pass `max_group_steps` to `check`. Giving up often takes a few seconds, but the steps don't cover all of the work, so they aren't a limit on time or on memory.
- Small groups can give up. Ten checks such as `unordered: item [[a:amount]]` and an `unordered: total [[a+b+c+d+e+f+g+h+i+j]]` do so on a correct sum, if a "subtotal 3" is among the items. With `[[^]]` before `total`, they pass at once. A chain of 12 checks such as `unordered: [[b]] -> [[c:word]]` gives up on a shuffled path of 2,000 edges.
- So do ten interchangeable pairs of checks whose values repeat unevenly, ten interchangeable sums of which one is wrong, and 300 identical checks.
- So do thousands of items and thousands of totals that seldom agree. Rounding takes more steps, so 300,000 nets and as many rounded taxes that never agree are too hard, though 50,000 aren't.
- A needless gap can be enough. A group with `unordered: load [[r:word]],[[..]]` and `unordered: push [[r]]` can give up on 200,000 loads, where it passes in 0.5 s without the `[[..]]`.
- A large group takes memory even if it passes. One of 8,000 checks takes 1.5 to 2 GB.

**Captures that follow gaps multiply the work,** if the pattern itself or its group or run reuses one, since each can take any value on its line. Spell out more of the lines to avoid that. Take `[[a:int]] [[..]] [[b:int]] [[..]] [[c:int]]` and then `sum [[a]] [[b]] [[c]]`, on 10,000 rows of 24 numbers:
- As a group, those two checks take 2.7 GB and give up.
- As a run, they take about 0.01 s, since a run skips that work where the line below couldn't match its `next:` with any values.
- A run stays slow where that line could match with other values, even if a later `next:` couldn't. Without the `sum`, those rows take 30 to 50 s, or 2 to 3 s with two captures and one gap.

**A long run with one wrong value is slow,** even if each line offers just one value.
- `check: [[a:hex]]: nop` and 100 lines such as `next: [[a+4]]: nop` take a minute or two to fail on 100,000 lines, if only the last offset is wrong.
- A run of 10,000 lines that each reuse a name from the line above takes about 40 s and 3.1 GB, and gives up, if only its last line is wrong.

**Some patterns are slow by themselves.**
- A pattern with placeholders or gaps can take quadratic time in the length of one line. On JSON that's all on one line, a capture, a gap and a formula that never agrees take 2 s on 70 KB, and over a minute on 800 KB.
- A search skips the lines that lack some of a pattern's plain text. That doesn't help where only a reused value or a `[[^]]` tells the lines apart. Thirty bans such as `not: [[^]]ptr` take 7 s on a million lines that each have "ptr" in the middle.
- A formula is worked out for each number that it's tried on, which is slow if its values have thousands of digits.

## What's proved
These hold for every script and text, unless the call panics. That none does is only tested. Four things are checked on every call, which would panic sooner than give a wrong answer:
- No match is empty.
- A pattern that has been read can only take a line break at its end.
- A formula's names have values when its check is placed.
- Where a group or a run had to search for those values, the formula comes to the number that it matched.

**A pass means what it says.** `verify` succeeds, and `passed()` is true, just when neither the top nor any section has a failure. In a text that passes:
- Every expected check has a match, and its pattern does match that text, as src/meaning.stet defines it.
- Each match ends before the next check's match begins, except within an unordered group, and no two of a section's matches overlap.
- Each `next:` matches on the line below the one where the matches before it end.
- No forbidden fragment is anywhere between its neighboring matches.
- Each reuse has the value that was captured, plus its offset, also within a group and for names from the top. A reused word has the same bytes.
- No word or number that a placeholder matches touches an ASCII letter, digit or underscore, unless the pattern spells out what it touches.
- Each formula matches a number with exactly the value that it comes to. With `round`, that value is rounded once, and a half goes away from zero.
- No `int` or `hex` has a dot and a digit after it, unless the pattern spells out that dot and more.
- No amount begins or ends among digits that single commas or dots join.
- No amount leaves out its minus, unless the pattern spells that minus out. This is proved only for a `-` or `−` that's right before the number or its `$ € £ ¥`, and doesn't follow a word. So it doesn't cover "CHF-5", where 5 is found.
- A number with a minus before its prefix isn't taken as positive by a placeholder that begins after that prefix, or at its currency sign. The exceptions are a minus that follows a word, and a pattern that has a minus in the text and words that lead up to the placeholder.
- The top was checked on all the text above the first heading, and each section on all the text from the one heading that matches its label to the next. The headings are just the lines that match a `heading:`.

**No line of a script is skipped.** In a script that's accepted, each line is blank, a comment, or kept as the kind of check that its keyword names. The checks are in the script's order, under their own label, and each `not:` is between the checks that it was written between. No check can hide behind a stray CR, though on a line with `[["…"]]` that's only tested.

**A failure stays in its section.** Once a script has been read, a section's verdict on a text is the same as if the script had no other sections, though with more sections its closest line may be a rougher pick. That it stays the same when another section's text changes is only tested, and holds only if the headings are intact.

**A byte order mark changes no verdict.** Put in front of a text that has none there, it leaves the same checks failing for the same reasons, and moves each match by three bytes. That the captures and the rest of the report stay the same is only tested.

**Two kinds of failure are real.** A fragment that's reported as forbidden is there, between its neighbors. A `check:` that's reported as not found is nowhere in its section after the matches before it. Both are proved for the stretch of text that was searched, and the values that its names were given. Where a check fails, it's only tested that those were the section's own text and the captured values.

## What's only tested
- Reading the pattern that follows a keyword is only tested, and the proofs take each pattern as it was read. That includes a formula's order of operations, the places that it's rounded to and the kind that it matches, which capture a name refers to, and which scripts are refused, apart from what's said above. So it's only tested that a label keeps to whole words, and that a comment after a ban is refused.
- So are the value of a number's digits and its minus, and the finer points of where a word or a number ends, such as signs, fractions, `0x`, letters outside ASCII, marks and which amounts are well formed. The proofs rely on word.stet, token.stet, amount.stet and minus.stet in src/ for those.
- It's only tested that the other kinds of failure are real. In particular, that goes for a group being placed whenever it can be, and a run of `next:` lines being found wherever it fits.
- It's only tested which of several possible matches a check takes, alone or in a run or a group. That decides how far a `not:` beside it reaches.
- The captures, formulas, regions and closest lines in a report are only tested, and so are its wording and `assert`.

A slow model (tests/model/model.tests) gives the matches, the failed check and its problem, and a passing section's captures. It's compared with the package on generated scripts that have every kind of line, label and placeholder, including long scripts, long lines and many sections. Formulas, rounded or not, are compared on short scripts of their own. The placing of groups is also compared with brute force, and so is finding the lines that are within a character of matching. Text with marks is compared with a twin that has plain letters and symbols in their places.
