import textcheck { Report, ScriptError, verify }

test "verify fails for a text that doesn't meet the script, and for a bad script" {
  expect verify("check: a", "a") succeeds
  expect verify("check: a", "b") fails Report { .. }
  expect verify("chek: a", "a") fails ScriptError { line: 1, .. }
}
