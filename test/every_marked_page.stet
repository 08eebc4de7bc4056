// Checks the strokes of every page that ends with a mark, whose syllables stand in other places.
import ./page_check

fn main() { page_check.run(:question) }
