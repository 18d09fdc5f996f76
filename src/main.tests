// The tests in command/ run the real main by these functions. Each file there is about one rule.
import json
import server/scenarios { CommandResult, run_command }
import ./command/studies { small_text }
import ./study_file { StudyFile }

// Runs the real main on a new simulated machine, which has small.json.
pub fn run_main(arguments: Str, input: [u8] = []) -> CommandResult {
  var result: CommandResult? = none
  scenarios.run(main, autostart: false, files: [("small.json", small_text)], () => {
    result = run_command(arguments, input)
  })

  result else panic("the scene has run")
}

// Gives the study to main as its standard input.
pub fn run_study(file: StudyFile, options: Str = "") -> CommandResult {
  run_main("- {options}", json.encode(file))
}

// Each is valid JSON, and odd in some field.
const odd_values: List<Text> = ["0", "-1", "0.5", "7", "1e-50", "1e50", "-1e50", "1e999", "null"]

test "an odd number anywhere in a study is refused or reported on, without a panic" {
  parts = small_text.split_text(": ").map(part => "{part}")
  var edited = copy parts
  index = each(1..parts.size)
  if not parts[index][0].is_digit() { return }
  end = parts[index].skip(0, ascii_set("0123456789."))
  edited[index] = odd_values[each(0..odd_values.size)] + parts[index][end..]

  plan = study.read(edited.join(": ")) catch _ { return }
  for set in 0..plan.candidates.size {
    Comparison { trials, shown, filter } = Comparison(plan, set)
    expect shown == set
      and details(plan, trials[set], filter, none, []).text.contains("Error budget")
  }
}
