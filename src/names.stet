// People's names, which are published for good.
import unicode

type Readable = Text
  where it.char_count() <= 200
    and not it.chars.any(is_disruptive)
    and not it.chars.all(is_invisible)

// A name for a new or an amended entry. Those that are saved already may be any text.
pub type Name { pub readonly text: Readable }

pub Name is Shown {
  fn text(self) -> Text { @text }
}

pub Name is FromText {
  misfit = "needs 1 to 200 characters that can be read, on one line and with no direction overrides"

  fn read(typed: Str) -> Name? { Name { text: try Readable.of(unicode.trim(typed)) } }
}

// Control characters, line and paragraph separators, and those that turn the text's direction.
fn is_disruptive(c: Char) -> Bool {
  unicode.category(c) == :control
    or c is '\u{2028}' | '\u{2029}' | '\u{202a}'..='\u{202e}' | '\u{2066}'..='\u{2069}'
}

// These are allowed beside others, since scripts such as Persian need them.
fn is_invisible(c: Char) -> Bool { c.is_space() or unicode.is_default_ignorable(c) }

// A key for alphabetical order, which ignores case, accents and what can't be seen. The database's
// own order would vary with how it was installed.
pub fn sort_key(name: Str) -> Text {
  var key = ""
  for c in unicode.nfd(unicode.lower(with_plain_marks(name))).chars {
    match c {
      '\u{300}'..='\u{36f}' => {}
      'ø' => key.add("o")
      'ł' => key.add("l")
      'đ' | 'ð' => key.add("d")
      'ı' => key.add("i")
      'æ' => key.add("ae")
      'œ' => key.add("oe")
      'þ' => key.add("th")
      'ß' => key.add("ss")
      else => key.push_char(c)
    }
  }

  key
}

fn with_plain_marks(name: Str) -> Text {
  var plain = ""
  for c in name.chars {
    match c {
      '\u{2018}' | '\u{2019}' | '\u{2bc}' => plain.add("'")
      '\u{2010}' | '\u{2011}' => plain.add("-")
      _ if c.is_space() => plain.add(" ")
      else => if not unicode.is_default_ignorable(c) { plain.push_char(c) }
    }
  }

  plain.trim_start()
}
