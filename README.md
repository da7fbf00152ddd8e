# textcheck

A Stet package that checks long text against a short script of expected, adjacent, unordered and forbidden lines. It's for testing code generators and reports, where a few lines in thousands matter.

Add it with `stet add DIR local/textcheck`, where DIR is this folder. Then, in a .tests file:

```stet
import local/textcheck

const script = `
  check: load [[r:word]], [sp+[[at:int]]]
  not: call
  check: store [[r]], [sp+[[at+8]]]
  next: ret
  `

test "the value is stored in the next slot" {
  textcheck.assert(script, "load r1, [sp+16]\nnop\nstore r1, [sp+24]\nret\n")
}
```

If the text has `[sp+20]` in place of `[sp+24]`, the test stops with:

```
script line 3: this wasn't found
       3 | check: store [[r]], [sp+[[at+8]]]
searched from 1:17 to 5:1:
       1 | load r1, [sp+16]
       2 | nop
       3 | store r1, [sp+20]
       4 | ret
captures:
  r = r1 (script line 1)
  at = 16 (script line 1)
closest line:
       3 | store r1, [sp+20]
```

| Call | What it does |
|-|-|
| `assert(script, text)` | Stops a test, and prints the report, unless every check is met. It's only for tests. |
| `verify(script, text)` | Fails with a `Report` unless every check is met, or with a `ScriptError`. |
| `Script.parse(script)` | Reads a script, or fails with a `ScriptError`. |
| `script.check(text)` | Returns a `Report`, which has `passed()`, `failures()` and a verdict on each section, with its matches and captures. `"{report}"` is the text above. |

demo/main.stet is a whole program, with sections and an unordered group.

## Scripts
Each line is blank, a `#` comment or one of these. Anything else is refused.

| Line | What it asks |
|-|-|
| `check: P` | P appears after the previous match. It takes the first place where it and the `next:` lines below it all fit. |
| `next: P` | P is on the line after the previous match. |
| `unordered: P` | Consecutive ones form a group, and match in any order without sharing any text. Of the ways to place them, the one that ends earliest is taken. |
| `not: P` | P isn't between the matches before and after it, or the edge of the section if there's none. |
| `heading: P` | Every line that matches P begins a section. These come first, and a script with sections needs at least one. |
| `section: P` | The checks below apply to the one section whose heading matches the label P, up to the next heading. |

Sections may come in any order in the text, and each gets its own verdict. The checks before the first `section:` apply to the text above the first heading. Every section can reuse what those capture, but not what another section does.

## Patterns
A pattern matches a fragment of one line, so `ret 1` is found in `ret 10`, and `ret 1[[$]]` isn't. A space stands for any run of spaces and tabs.

| Placeholder | What it matches |
|-|-|
| `[[name:word]]` | Letters, digits and underscores, which it captures. |
| `[[name:int]]` | A whole number of any size, such as `-12`, which it captures. |
| `[[name:hex]]` | A hex number, with or without `0x`, which it captures. |
| `[[_:word]]` | The same for any of the three kinds, without capturing. |
| `[[name]]` | The same word, or a number with the same value. |
| `[[name+4]]`, `[[name-0x10]]` | The number at that offset. |
| `[[..]]` | Any text within the line, and as little as will do. |
| `[[^]]`, `[[$]]` | The start and the end of the line. A space beside one may also stand for nothing. |
| `[["text"]]` | Exactly that text, such as `[["[["]]` or an indent. |

A placeholder takes a whole word or number, so `r1` isn't found in `r10`, nor `5` in `-5` or `1.5`. To take part of one, spell out what it touches, as in `r[[n:int]]` or `[[name]]_exit`.

## Speed
On a million lines, each of the ten scripts in test/large.stet takes under a second. A pattern with placeholders or gaps can take quadratic time or more in the length of one line, which only shows on lines of many kilobytes.

Placing an unordered group is a search, and some groups are too hard, such as twenty interchangeable pairs of checks whose values repeat unevenly. After a few seconds, and at worst about a gigabyte, such a group fails with `gave_up`. To search for longer or less long, pass `max_group_steps` to `check`.

## What's proved
These are about a script once it has been read, and the matches and verdicts that are worked out for it.
- In a section, each match ends before the next check's match begins, except within an unordered group, and no two matches overlap. That no match is empty is checked on every call.
- A section passes only if each expected check has a match, and the search for each forbidden fragment found nothing.
- A forbidden fragment is sought in all of the text between its neighboring matches, and one that's reported begins there.
- A section has the same outcome as it would with the other sections taken out.

The rest is only tested: reading scripts, whether a pattern matches, captures and offsets, adjacency, where sections begin and end, that a group is placed whenever it can be, and what a failure shows. Where checks match, and which one fails, is also compared with a slow model (tests/model.tests) on generated scripts and texts, with words and decimal numbers in ASCII.
