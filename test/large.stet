// Runs each kind of check on a million lines, and prints how long it took.
import random
import textcheck { Problem, Script }

const functions = 1_000
const loads_per_function = 500

data WrongVerdict { case: Text, report: Text }
data TooSlow { case: Text }

fn listing() -> Text {
  var text = ""
  for f in 0..functions {
    text.add("fn f{f}():\n")
    for n in 0..loads_per_function { text.add("  load r{f}_{n}, [sp+{8 * n}]\n  push r{f}_{n}\n") }

    text.add("  ret {f}\n")
  }

  text + "end\n"
}

fn every_section() -> Text {
  var script = "heading: [[^]]fn\n"
  for f in 0..functions {
    script.add("section: f{f}(\nunordered: load [[r:word]], [sp+3200]\nunordered: push [[r]]\n")
    script.add("not: call\ncheck: ret {f}[[$]]\n")
  }

  script
}

// The numbers from 0 up, 24 to a row.
fn table_of(rows: Size) -> Text {
  List.filled_by(rows, row => List.filled_by(24, n => "{24 * row + n}").join(" ") + "\n").join("")
}

fn dollars(cents: Int) -> Text { "${(cents / 100).with_commas()}.{(cents % 100).zero_pad(2)}" }

// Only the last of these invoices adds up.
fn invoices(count: Size) -> Text {
  var text = ""
  for n in 1..=count {
    (net, tax) = (100_000 + 7 * n, n)
    text.add(
      "Net {dollars(net)}\nTax {dollars(tax)}\nTotal {dollars(net + tax + Int(n < count))}\n"
    )
  }

  text
}

fn run_amounts() {
  text = invoices(333_334)
  first = "check: Net [[net:amount]]\nnext: Tax [[tax:amount]]"
  run("a missing amount", "check: [[_:amount]] EUR", text, :not_found)
  run("a total that's found late", "{first}\ncheck: Total [[tax*2766672]]", text, none)
  run("a ban on a formula", "{first}\nnot: [[net*tax-0.50]]", text, none)
  run("a run that adds up late", "{first}\nnext: Total [[net+tax]]", text, none)

  items = "unordered: Net [[net:amount]]\nunordered: Tax [[tax:amount]]"
  run("a group that's too hard", "{items}\nunordered: Total [[net+tax+0.001]]", text, :gave_up)

  run("a ban on a rounded formula", "{first}\nnot: [[tax-net*0.0825 round 2]]", text, none)
  run(
    "a run that's rounded right late",
    "check: Net [[net:amount]]\nnext: Tax [[net*0.1369 round 2]]",
    text,
    none,
  )
  run(
    "a rounded group that never agrees",
    "unordered: Net [[net:amount]]\nunordered: Tax [[net*0.0825+9000 round 2]]",
    invoices(50_000),
    :not_found,
  )
}

fn call_with(count: Size) -> Text {
  "call void @f({List.filled_by(count, n => "ptr noundef %arg{n}").join(", ")})"
}

fn run_missing_lines() {
  lines =
    List.filled_by(1_000_000, n => "%v{n} = getelementptr inbounds i8, ptr %base, i64 {8 * n}\n")
  (above, below) = (lines[..700_000].join(""), lines[700_000..].join(""))
  for call in [call_with(3), call_with(30)] {
    script = "check: {call}"
    run("a missing line of {call.size} bytes", script, above + below, :not_found, limit: 5s)

    text = "{above}{call.replace("@f", "@g")}\n{below}"
    run("the same, with a near miss", script, text, :not_found, limit: 5s, closest: 700_001)
  }

  headings = List.filled_by(3_000, n => "@test_vector_shuffle_{n}(ptr %a, ptr %b, i64 %n)\n")
  run(
    "3,000 missing labels",
    "heading: [[^]]define\n" + headings.map(rest => "section: define i64 {rest}").join(""),
    headings.map(rest => "define i32 {rest}ret\n").join(""),
    :no_such_heading,
    limit: 15s,
  )
}

// Each text is 20 MB of the pattern with two typos, apart from one line that has one.
fn run_near_misses() {
  var rng = random.new(1)
  for size in [10, 100, 500] {
    for separator in ["\n", " "] {
      words = List.filled_by(size, _ => "w{rng.below(1_000)}")
      var pattern = copy words, near = copy words, misses = List<Text>()
      pattern[rng.below(size / 2)] = if rng.below(2) == 0 { "[[_:word]]" } else { "w[[_:int]]" }
      near[size / 2 + rng.below(size / 2)].insert(1, "€")
      for _ in 0..4_000_000 / size {
        var miss = copy words
        for _ in 0..2 { miss[size / 2 + rng.below(size / 2)].insert(1, "?") }
        misses.push(miss.join(" ") + ";")
      }

      at = rng.below(misses.size)
      above = misses[..at].join(separator) + "\n"
      run(
        "a near miss of {size} words, among {if separator == " " { "long" } else { "similar" }} lines",
        "check: {pattern.join(" ")};",
        "{above}{near.join(" ")};\n{misses[at..].join(separator)}",
        :not_found,
        limit: 5s,
        closest: above.count("\n") + 1,
      )
    }
  }
}

fn symbol_table() -> Text {
  List.filled_by(100_000, n => "{(16 * n).hex(16)} T symbol_{n}_x\n").join("")
}

fn run_large_group() {
  text = symbol_table()
  script = List.filled_by(200, n => "unordered: [[_:hex]] T symbol_{500 * n}_x\n").join("")
  run("a group of 200 symbols", script, text, none, limit: 5s)
  run(
    "the same, and one that's missing",
    "{script}unordered: [[_:hex]] T nope",
    text,
    :not_found,
    limit: 5s,
  )
}

// Only a check's name tells its line from the others, and it isn't always the longest text.
fn run_many_checks() {
  text = symbol_table().replace("\n", " in_the_default_section\n")
  for front in [
    "[[_:word]] T",
    "[[^]][[at:hex]] [[..]]",
    "[[^]][[..]]",
    "0 T",
    "0[[_:hex]] [[_:word]]",
  ] {
    patterns = List.filled_by(200, n => "{front} symbol_{500 * n}_x in_the_default_section")
    group = patterns.map(pattern => "unordered: {pattern}\n").join("")
    run(
      "a group of `{front} …`",
      "{group}unordered: {patterns[0]}",
      text,
      :already_claimed,
      limit: 8s,
    )

    bans = patterns.map(pattern => "not: {pattern.replace("_x", "_y")}\n").join("")
    run("the same as bans", bans, text, none, limit: 2s)
  }
}

fn run(
  case: Str,
  script: Str,
  text: Str,
  problem: Problem?,
  limit: Duration? = none,
  closest: Int? = none,
) {
  start = Clock.monotonic()
  report = Script.parse(script).check(text)
  took = Clock.monotonic() - start
  Console.print("{case}: {took.ms()} ms")
  if limit is some(most) and took > most { fail TooSlow { case } }
  if report.failures().first()?.problem != problem
      or closest is not none and report.top.failure?.closest?.number != closest {
    fail WrongVerdict { case, report: "{report}" }
  }
}

fn main() {
  text = listing()
  Console.print("{text.count("\n").with_commas()} lines, {text.size.with_commas()} bytes")
  run("ordered", "check: ret 5\nnot: call\ncheck: ret 999\nnext: end", text, none)
  run("a ban that begins with a placeholder", "not: [[r:word]], [[r]]", text, none)
  run("a run that fits late", "check: load [[r:word]]\nnext: push [[r]]\nnext: ret 999", text, none)
  run(
    "a run that never agrees",
    "check: load [[r:word]]\nnext: [[_:word]] [[r]]_",
    text,
    :not_on_next_line,
  )
  run("a thousand sections", every_section(), text, none)
  run(
    "a thousand sections that fail",
    every_section().replace("not: call", "check: {call_with(30)}"),
    text,
    :not_found,
    limit: 8s,
  )
  run("a missing line", "check: store [[r:word]], [sp+8]", text, :not_found)
  run("a group that spans it all", "{"unordered: push\n".repeat(50)}unordered: end", text, none)
  run("a group with one match too few", "unordered: ret 99\n".repeat(12), text, :already_claimed)

  linked = "unordered: load [[r:word]]\nunordered: push [[r]]"
  run("a linked group that spans it all", "{linked}\nunordered: end", text, none)
  run(
    "a linked group that never agrees",
    "unordered: fn [[f:word]]\nunordered: push [[f]]",
    text,
    :not_found,
  )
  run("one long line", "check: load [[..]] push [[..]] call", text.replace("\n", ";"), :not_found)
  run(
    "a run that passes over 10,000 rows of numbers",
    "check: [[a:int]] [[..]] [[b:int]] [[..]] [[c:int]]\nnext: sum [[a]] [[b]] [[c]]",
    table_of(10_000) + "1 2 3\nsum 1 2 3",
    none,
    limit: 1s,
  )
  run_amounts()
  run_missing_lines()
  run_near_misses()
  run_large_group()
  run_many_checks()
}
