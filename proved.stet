// This file is only here for its proofs, and the package's users can't import it.
import ./src/script { Script }
import ./src/sections { judge_script }
import ./textcheck { Verdict }

// A section has the outcome that it would have as the script's only one, however the others fare.
pub fn section_stands_alone(
  script: Script,
  index: Size,
  text: [u8],
  max_group_steps: Size,
) -> ProofOnly<Bool> {
  require index < script.sections.size

  claim result

  together = judge_script(script, text, max_group_steps)
  alone =
    judge_script(Script { ..script, sections: [script.sections[index]] }, text, max_group_steps)
  proof_only(identical(together.sections[index], alone.sections[0]))
}

// A byte order mark in front of a text changes no verdict, and moves each match by its three bytes.
pub fn byte_order_mark_only_moves_matches(
  script: textcheck.Script,
  text: Str,
  max_group_steps: Size,
) -> ProofOnly<Bool> {
  require not text.starts_with("\u{feff}")

  claim result

  plain = script.check(text, max_group_steps)
  marked = script.check("\u{feff}" + text, max_group_steps)
  proof_only(
    is_moved(marked.top, plain.top)
      and marked.sections.size == plain.sections.size
      and every i, verdict in marked.sections { is_moved(verdict, plain.sections[i]) },
  )
}

spec fn is_moved(marked: Verdict, plain: Verdict) -> Bool {
  marked.failure?.problem == plain.failure?.problem
    and marked.failure?.check.number == plain.failure?.check.number
    and marked.matches.size == plain.matches.size
    and every i, span in marked.matches {
      span.start == plain.matches[i].start + 3 and span.end == plain.matches[i].end + 3
    }
}
