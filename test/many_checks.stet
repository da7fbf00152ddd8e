// Times hundreds of checks that each have to search all of a long text.
import ./helpers/timing { run }

fn symbol_table() -> Text {
  List.filled_by(100_000, n => "{(16 * n).hex(16)} T symbol_{n}_x\n").join("")
}

fn run_large_group() {
  text = symbol_table()
  script = List.filled_by(200, n => "unordered: [[_:hex]] T symbol_{500 * n}_x\n").join("")
  run("a group of 200 symbols", script, text, none, limit: 5s)
  run(
    "the same, and one that's missing",
    "{script}unordered: [[_:hex]] T nope",
    text,
    :not_found,
    limit: 20s,
  )
}

// Only a check's name tells its line from the others, and it isn't always the longest text.
fn run_many_checks() {
  text = symbol_table().replace("\n", " in_the_default_section\n")
  for front in [
    "[[_:word]] T",
    "[[^]][[at:hex]] [[..]]",
    "[[^]][[..]]",
    "0 T",
    "0[[_:hex]] [[_:word]]",
  ] {
    patterns = List.filled_by(200, n => "{front} symbol_{500 * n}_x in_the_default_section")
    group = patterns.map(pattern => "unordered: {pattern}\n").join("")
    run(
      "a group of `{front} …`",
      "{group}unordered: {patterns[0]}",
      text,
      :already_claimed,
      limit: 30s,
    )

    bans = patterns.map(pattern => "not: {pattern.replace("_x", "_y")}\n").join("")
    run("the same as bans", bans, text, none, limit: 5s)
  }
}

fn main() {
  run_large_group()
  run_many_checks()
}
