// What people call things.
import unicode

// A space at either end can't be seen, and would split one supplier or position into two.
pub type Name = Text
  where 1 <= it.char_count() <= 100 and unicode.trim(it) == it,
    "must have 1 to 100 characters, with no space at either end"
