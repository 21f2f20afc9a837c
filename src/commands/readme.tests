// Runs the story in README.md.
import server/scenarios { write_file }
import ../main { output_of, with_no_records }

const readme: [u8] = embed "../../README.md"
const examples = embed "../../examples/"

with scenarios

// A command is indented, and a `text` block is the output of the one before it.
test "the commands in README.md print what it shows, apart from the date" {
  story = readme.utf8() else panic("it's text")
  with_no_records(() => {
    for (name, contents) in examples { write_file("examples/{name}", contents) }
    var printed = "", samples = 0
    for paragraph in story.replace("2027-01-08", "2027-03-01").split_text("\n\n") {
      if paragraph.strip_prefix("```text\n") is some(sample) {
        expect printed == sample.trim_suffix("```")
        samples += 1
      }

      for line in paragraph.lines() {
        if line.strip_prefix("    boxes ") is some(command) { printed = output_of(command) }
      }
    }

    expect samples > 0
  })
}
