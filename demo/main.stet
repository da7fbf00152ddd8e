// Checks the output of an imaginary compiler, before and after a change that broke it.
import textcheck { Script }

const script = `
  heading: [[^]]fn [[_:word]]

  section: fn sum(
  # The operands may be loaded in either order, and into any registers.
  unordered: load [[a:word]], [sp+[[slot:int]]]
  unordered: load [[b:word]], [sp+[[slot+8]]]
  not: call
  check: add [[a]], [[b]]
  next: ret [[a]]

  section: fn zero(
  next: ret 0[[$]]
  `

const good_output = `
  fn sum(x, y):
    load r2, [sp+24]
    load r1, [sp+16]
    add r1, r2
    ret r1

  fn zero():
    ret 0
  `

fn main() {
  checks = Script.parse(script)
  Console.print("{checks.check(good_output)}\n")

  bad_output = good_output.replace("add", "sub")
  Console.print("{checks.check(bad_output)}")
}
