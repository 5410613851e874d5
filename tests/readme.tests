// Users copy the examples from README.md, so those have to be the programs that are tested.

const readme: [u8] = embed "../README.md"
const check_copy: [u8] = embed "../demo/check_copy.stet"
const lost_rows: [u8] = embed "../demo/lost_rows.stet"
const join_list: [u8] = embed "../demo/join_list.stet"

// Leaves out a program's opening comment, and imports the package as a user would.
fn as_shown(program: [u8]) -> Text {
  source = program.utf8_lossy()
  code = source.cut_text("\n\n").1 else panic("a program opens with a comment")
  "```stet\n{code.replace("import streamprint", "import local/streamprint")}```\n"
}

// Each example's own test asks this of what it printed.
pub fn is_shown_as_output(printed: [u8]) -> Bool {
  readme.contains("```text\n{printed.utf8_lossy()}```\n")
}

test "README.md shows each example just as it's tested" {
  expect readme.contains(as_shown(each(check_copy, lost_rows, join_list)))
}
