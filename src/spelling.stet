// Refuses a second spelling of a name. Names are compared exactly everywhere else, so one could
// pass a sold stand off as another.
import unicode
import ./problem { refuse_if }

const dot_above: Char = '\u{307}'

// The names of one kind, such as the stands.
pub type Names { kind: Text, spellings: Map<Text, Text> = Map() }

pub fn Names.new(kind: Str) -> Names { Names { kind } }

pub fn Names.has(self, name: Str) -> Bool {
  @spellings.get(spelling_key(name)) is some(spelling) and spelling == name
}

pub fn Names.add(edit self, name: Str) {
  claim if succeeds { @has(name) }
  claim every other: Text {
    if (old self).has(other) { @has(other) }
  }

  key = spelling_key(name)
  subject = "{@kind} \"{name}\""
  refuse_if(key.is_empty(), subject, :blank_name)
  refuse_if(@spellings.get_or_insert(key, name) != name, subject, :two_spellings)
}

// Two names have one key if they differ only in case, in spacing or in characters that don't show.
// A gap between words still counts, since compartment 1 12 isn't compartment 11 2.
fn spelling_key(name: Str) -> Text {
  visible = unicode.split_where(name, is_hidden).join("")
  with_one_i(unicode.name_key(unicode.words(visible).join(" ")))
}

// Turkish pairs i with İ and ı with I, and a sale doesn't say its language, so all four count as
// one letter. In a name that is folded to lower case, İ is an i with a dot among its marks.
fn with_one_i(folded: Str) -> Text {
  if folded.is_ascii() { return folded }

  var key = "", is_on_i = false
  for c in unicode.nfd(folded.replace("ı", "i")).chars {
    is_on_i = c == 'i' or (is_on_i and unicode.category(c) == :nonspacing_mark)
    if not (is_on_i and c == dot_above) { key.push_char(c) }
  }

  key
}

fn is_hidden(c: Char) -> Bool {
  unicode.is_default_ignorable(c) or (unicode.category(c) == :control and not c.is_space())
}
