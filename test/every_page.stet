// Checks the strokes of every page that has no mark.
import ./page_check

fn main() { page_check.run(none) }
