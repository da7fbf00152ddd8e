// Runs each kind of check on a million lines, and prints how long it took.
import ./helpers/timing { call_with, run }

const functions = 1_000
const loads_per_function = 500

fn listing() -> Text {
  var text = ""
  for f in 0..functions {
    text.add("fn f{f}():\n")
    for n in 0..loads_per_function { text.add("  load r{f}_{n}, [sp+{8 * n}]\n  push r{f}_{n}\n") }

    text.add("  ret {f}\n")
  }

  text + "end\n"
}

fn every_section() -> Text {
  var script = "heading: [[^]]fn\n"
  for f in 0..functions {
    script.add("section: f{f}(\nunordered: load [[r:word]], [sp+3200]\nunordered: push [[r]]\n")
    script.add("not: call\ncheck: ret {f}[[$]]\n")
  }

  script
}

// The numbers from 0 up, 24 to a row.
fn table_of(rows: Size) -> Text {
  List.filled_by(rows, row => List.filled_by(24, n => "{24 * row + n}").join(" ") + "\n").join("")
}

fn dollars(cents: Int) -> Text { "${(cents / 100).with_commas()}.{(cents % 100).zero_pad(2)}" }

// Only the last of these invoices adds up.
fn invoices(count: Size) -> Text {
  var text = ""
  for n in 1..=count {
    (net, tax) = (100_000 + 7 * n, n)
    text.add(
      "Net {dollars(net)}\nTax {dollars(tax)}\nTotal {dollars(net + tax + Int(n < count))}\n"
    )
  }

  text
}

fn run_amounts() {
  text = invoices(333_334)
  first = "check: Net [[net:amount]]\nnext: Tax [[tax:amount]]"
  run("a missing amount", "check: [[_:amount]] EUR", text, :not_found)
  run("a total that's found late", "{first}\ncheck: Total [[tax*2766672]]", text, none)
  run("a ban on a formula", "{first}\nnot: [[net*tax-0.50]]", text, none)
  run("a run that adds up late", "{first}\nnext: Total [[net+tax]]", text, none)

  items = "unordered: Net [[net:amount]]\nunordered: Tax [[tax:amount]]"
  run("a group that's too hard", "{items}\nunordered: Total [[net+tax+0.001]]", text, :gave_up)

  run("a ban on a rounded formula", "{first}\nnot: [[tax-net*0.0825 round 2]]", text, none)
  run(
    "a run that's rounded right late",
    "check: Net [[net:amount]]\nnext: Tax [[net*0.1369 round 2]]",
    text,
    none,
  )
  run(
    "a rounded group that never agrees",
    "unordered: Net [[net:amount]]\nunordered: Tax [[net*0.0825+9000 round 2]]",
    invoices(50_000),
    :not_found,
  )
}

fn main() {
  text = listing()
  Console.print("{text.count("\n").with_commas()} lines, {text.size.with_commas()} bytes")
  run("ordered", "check: ret 5\nnot: call\ncheck: ret 999\nnext: end", text, none)
  run("a ban that begins with a placeholder", "not: [[r:word]], [[r]]", text, none)
  run("a run that fits late", "check: load [[r:word]]\nnext: push [[r]]\nnext: ret 999", text, none)
  run(
    "a run that never agrees",
    "check: load [[r:word]]\nnext: [[_:word]] [[r]]_",
    text,
    :not_on_next_line,
  )
  run("a thousand sections", every_section(), text, none)
  run(
    "a thousand sections that fail",
    every_section().replace("not: call", "check: {call_with(30)}"),
    text,
    :not_found,
    limit: 15s,
  )
  run("a missing line", "check: store [[r:word]], [sp+8]", text, :not_found)
  run("a group that spans it all", "{"unordered: push\n".repeat(50)}unordered: end", text, none)
  run("a group with one match too few", "unordered: ret 99\n".repeat(12), text, :already_claimed)

  linked = "unordered: load [[r:word]]\nunordered: push [[r]]"
  run("a linked group that spans it all", "{linked}\nunordered: end", text, none)
  run(
    "a linked group that never agrees",
    "unordered: fn [[f:word]]\nunordered: push [[f]]",
    text,
    :not_found,
  )
  run("one long line", "check: load [[..]] push [[..]] call", text.replace("\n", ";"), :not_found)
  run(
    "a run that passes over 10,000 rows of numbers",
    "check: [[a:int]] [[..]] [[b:int]] [[..]] [[c:int]]\nnext: sum [[a]] [[b]] [[c]]",
    table_of(10_000) + "1 2 3\nsum 1 2 3",
    none,
    limit: 1s,
  )
  run_amounts()
}
