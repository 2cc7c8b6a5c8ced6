// Ids, SKUs, categories and grades. They're compared as they're spelled, so a stray character that
// a report can't show would make two of one thing.
import unicode

pub type Trimmed = Text
  where is_trimmed(it),
    "can't begin or end with white space, a control character or an invisible format character"

pub type Name = Trimmed where not it.is_empty(), "can't be empty"

fn is_trimmed(text: Str) -> Bool { unicode.trim_where(text, is_unseen).size == text.size }

fn is_unseen(c: Char) -> Bool { c.is_space() or unicode.category(c) is :control | :format }
