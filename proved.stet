// This file is only here for its proof, and the package's users can't import it.
import ./src/script { Script }
import ./src/sections { judge_script }

// A section has the outcome that it would have as the script's only one, however the others fare.
pub fn section_stands_alone(
  script: Script,
  index: Size,
  text: [u8],
  max_group_steps: Size,
) -> ProofOnly<Bool> {
  require index < script.sections.size

  claim result

  together = judge_script(script, text, max_group_steps)
  alone =
    judge_script(Script { ..script, sections: [script.sections[index]] }, text, max_group_steps)
  proof_only(identical(together.sections[index], alone.sections[0]))
}
