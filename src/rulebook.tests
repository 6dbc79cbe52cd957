// Adds an exception without the tests that `grant` makes.
pub fn add_unchecked(edit book: Rulebook, exception: Exception) {
  book.exceptions.insert("{book.exceptions.size()}", exception)
}
