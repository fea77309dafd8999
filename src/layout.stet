// Lays out text for people to read.
import unicode

// Returns a line for each row, with the cells lined up.
pub fn columns(rows: [List<Text>], alignments: [unicode.Align]) -> List<Text> {
  unicode.format_table(rows, alignments).lines().map(line => copy line)
}
