// How causes are spelled. If one had two spellings, its risks would be treated as independent.
import unicode
import ./risk { Risk }

// A page shows a run of spaces as one, and a name that has nothing to see as none at all.
pub fn tidy(name: Str) -> Text {
  if as_seen(name).is_empty() { "" } else { unicode.words(name).join(" ") }
}

// Two names are spellings of one cause if they have the same key.
pub fn cause_key(name: Str) -> Text {
  var key = "", follows_i = false
  for character in unicode.nfd(without_spaces(unicode.name_key(as_seen(name)))).chars {
    // By now İ is an i with a dot after it.
    if character == '\u{307}' and follows_i { continue }
    follows_i = character is 'i' | 'ı'
    key.push_char(
      if character == 'ı' { 'i' } else if is_quote(character) { '\'' } else { character }
    )
  }

  key
}

// A gap between two digits stays, since "Zone 1 1" isn't "Zone 11".
fn without_spaces(name: Str) -> Text {
  var joined = "", ends_in_digit = false
  for word in unicode.words(name) {
    for at, character in word.chars.list() {
      if at == 0 and ends_in_digit and unicode.is_digit(character) { joined.push(' ') }
      joined.push_char(character)
      ends_in_digit = unicode.is_digit(character)
    }
  }

  joined
}

// Whatever Unicode calls a quotation mark or an apostrophe, and `as_seen` leaves.
fn is_quote(character: Char) -> Bool {
  match character {
    '"' | '«' | '»' | '‹' | '›' | '\u{2018}'..='\u{201f}' | '\u{2e42}' => true
    '\u{2bc}' | '\u{2ee}' | '\u{55a}' | '\u{7f4}' | '\u{7f5}' => true
    '「'..='』' | '\u{301d}'..='\u{301f}' => true
    '\u{275b}'..='\u{2760}' | '\u{276e}' | '\u{276f}' | '\u{1f676}'..='\u{1f678}' => true
    else => false
  }
}

// What someone would type who copied `name` by eye.
pub fn as_seen(name: Str) -> Text {
  var seen = ""
  for character in unicode.nfkc(name).chars {
    if not is_unseen(character) { seen.push_char(as_typed(character)) }
  }

  unicode.words(seen).join(" ")
}

fn is_unseen(character: Char) -> Bool {
  is_control = character is '\u{0}'..='\u{1f}' | '\u{7f}'..='\u{9f}'
  (is_control and not character.is_space()) or unicode.is_default_ignorable(character)
}

// Word processors and phones curl quotes and lengthen dashes by themselves.
fn as_typed(character: Char) -> Char {
  match character {
    '‘' | '’' => '\''
    '“' | '”' => '"'
    '\u{2010}'..='\u{2015}' | '\u{2212}' => '-'
    else => character
  }
}

// Whether each cause that both lists name is spelled the same in both.
spec fn agree_on_spelling(these: [Risk], those: [Risk]) -> Bool {
  every one in these {
    every other in those {
      one.cause == other.cause or cause_key(one.cause) != cause_key(other.cause)
    }
  }
}

// A blank name would be a second spelling of no cause at all.
spec fn has_no_blank_names(risks: [Risk]) -> Bool {
  every risk in risks { risk.cause == "" or cause_key(risk.cause) != cause_key("") }
}

pub fn spells_causes_one_way(risks: [Risk]) -> Bool {
  claim result == (agree_on_spelling(risks, risks) and has_no_blank_names(risks))

  // This runs whenever a register is made, so each spelling's key is worked out just once.
  var keys = Map<Text, Text>()
  for at, risk in risks {
    invariant every earlier in risks[..at] { keys.has(earlier.cause) }
    invariant every spelling, key in keys { spelling == "" or key != cause_key("") }
    invariant every spelling, key in keys {
      key == cause_key(spelling) and risks.any(it => it.cause == spelling)
    }

    invariant every one, key in keys {
      every other, known in keys { one == other or key != known }
    }

    if keys.has(risk.cause) { continue }
    key = cause_key(risk.cause)
    if risk.cause != "" and key == cause_key("") { return false }
    if keys.any((_, known) => known == key) { return false }
    keys[risk.cause] = key
  }

  true
}

pub spec fn differ_only_in_spelling(these: [Risk], those: [Risk]) -> Bool {
  these.size == those.size and every at, this in these {
    this == Risk { ..those[at], cause: this.cause }
      and cause_key(this.cause) == cause_key(those[at].cause)
  }
}

// Gives each cause the spelling that it has in `earlier`, or else its first one in `risks`. A blank
// name becomes no cause.
pub fn respelled(risks: [Risk], earlier: [Risk]) -> List<Risk> {
  claim agree_on_spelling(result, result) and differ_only_in_spelling(result, risks)
  claim has_no_blank_names(result)
  claim if agree_on_spelling(earlier, earlier) and has_no_blank_names(earlier) {
    agree_on_spelling(result, earlier)
  }

  causeless: List<Risk> = [Risk { id: 0, cause: "" }]
  alike = (causeless + earlier + risks).group_by(it => cause_key(it.cause))
  merged = risks.map(it => Risk { ..it, cause: alike[cause_key(it.cause)][0].cause })

  // A spelling now depends only on its key.
  prove every at, it in merged { cause_key(it.cause) == cause_key(risks[at].cause) }
  prove every it in merged { alike.get(cause_key(it.cause))?.first()?.cause == it.cause }
  prove every it in earlier {
    first = alike[cause_key(it.cause)][0]
    first.cause == "" or earlier.has(first)
  }

  merged
}
