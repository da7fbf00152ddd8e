// What the timed scripts share. `stet test --scripts` doesn't optimize them, so they take up to ten
// times as long there as README.md says, and their limits allow for that.
import textcheck { Problem, Script }

pub data WrongVerdict { case: Text, report: Text }
pub data TooSlow { case: Text }

pub fn call_with(count: Size) -> Text {
  "call void @f({List.filled_by(count, n => "ptr noundef %arg{n}").join(", ")})"
}

pub fn run(
  case: Str,
  script: Str,
  text: Str,
  problem: Problem?,
  limit: Duration? = none,
  closest: Int? = none,
) {
  start = Clock.monotonic()
  report = Script.parse(script).check(text)
  took = Clock.monotonic() - start
  Console.print("{case}: {took.ms()} ms")
  if limit is some(most) and took > most { fail TooSlow { case } }
  if report.failures().first()?.problem != problem
      or closest is not none and report.top.failure?.closest?.number != closest {
    fail WrongVerdict { case, report: "{report}" }
  }
}
