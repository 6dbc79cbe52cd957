// For tests that have to edit a rulebook's private rows. No build includes this.

// Adds an exception without the checks that `grant` makes.
pub fn add_unchecked(edit book: Rulebook, exception: Exception) {
  book.exceptions.insert("{book.exceptions.size()}", exception)
}
