// Shows the words of a text, with a bar between its clauses.
fn shown(text: Str) -> Text {
  split(text)
    .chunks_by(word => word.clause)
    .map(clause => clause.map(word => word.text).join(" "))
    .join(" | ")
}

test "a text with no letters or digits has no words" {
  expect split(each("", " ", "?!", "-", "'", "\u{200b}")).is_empty()
}

test "punctuation and line breaks end a clause" {
  gap = each(",", ", ", ";", ": ", ".", "...", "…", "!", "?", "|", " (", ") ", "\n", "\r\n", "，")
  expect shown("no dog{gap}gate locked") == "no dog | gate locked"
}

test "every kind of line break ends a clause" {
  line_break = each("\n", "\u{b}", "\u{c}", "\r", "\u{85}", "\u{2028}", "\u{2029}")
  expect shown("no dog{line_break}gate locked") == "no dog | gate locked"
}

test "of the ASCII symbols, just those that the README lists end a clause" {
  for symbol in "!\"#$%&'()*+,-./:;<=>?@[\\]^_`\{|}~".chars {
    // A hyphen beside a space is a dash.
    is_listed = ",;:.!?|()[]-".char_list().has(symbol)
    expect shown("no {symbol} leak") == if is_listed { "no | leak" } else { "no leak" }
  }
}

test "of all symbols and punctuation marks, just the listed ones and their forms end a clause" {
  listed = ",;:.!?|()[]•。、‒–—―⸺⸻".char_list()
  ranges = unicode.property_ranges(each("Symbol", "Punctuation"))
    else panic("Unicode has these properties")
  var misread = ""
  for range in ranges.chunks(2) {
    for code in range[0]..=range[1] {
      sign = Char(code)

      // A sign that's drawn with letters, such as ㏂ for "a.m.", is only a symbol.
      parts = unicode.nfkc("{sign}").char_list()
      is_listed = parts.any(c => listed.has(c))
        and not parts.any(c => unicode.is_letter(c) or unicode.is_digit(c))
      if shown("no 5{sign}leak").has('|') != is_listed { misread.push_char(sign) }
    }
  }

  expect misread == ""
}

test "a bullet, and the ideographic stop and comma, end a clause even between digits" {
  expect shown("no 1{each("•", "。", "、", "｡", "､")}200") == "no 1 | 200"
}

test "a dash ends a clause" {
  dash = each(" - ", "- ", " -", "--", "–", "—", "\u{2012}", "\u{2015}", "\u{2e3a}", "\u{2e3b}")
  expect shown("no dog{dash}gate locked") == "no dog | gate locked"
}

test "spaces, a hyphen and other symbols only end a word" {
  expect shown("no{each(" ", "  ", "\t", "\u{a0}", "-", "\u{2011}", "/", " & ", " \"")}leak")
    == "no leak"
}

test "no symbol, punctuation mark or emoji adds a word, or becomes part of one" {
  apostrophes = "'‘’´＇`\u{ff40}\u{1fef}".char_list()
  ranges = unicode.property_ranges(each("Symbol", "Punctuation", "Extended_Pictographic"))
    else panic("Unicode has these properties")
  var misread = ""
  for range in ranges.chunks(2) {
    for code in range[0]..=range[1] {
      sign = Char(code)
      found = split("dog{sign}leak {sign} gate").map(word => word.text).join(" ")
      if found != if apostrophes.has(sign) { "dog'leak gate" } else { "dog leak gate" } {
        misread.push_char(sign)
      }
    }
  }

  expect misread == ""
}

test "every way of writing the number sign is like a symbol, and isn't the word no" {
  expect shown("{each("N°", "Nº", "nº", "nᵒ")} 12 leak") == "n 12 leak"
}

test "the word but begins a clause" {
  expect shown("no dog BUT gate locked") == "no dog | but gate locked"
  expect shown("no butane leak") == "no butane leak"
}

test "contractions, numbers and one-letter abbreviations are single words" {
  expect split("can't 1.5 10:30 1,200 w/o n/a").map(word => word.text).join("+")
    == "can't+1.5+10:30+1,200+w/o+n/a"
  expect shown("'dog' w/dog leak/a no.5 5. 6") == "dog w dog leak a no | 5 5 | 6"
}

test "punctuation joins only the kinds of character that it's meant to" {
  expect shown("5'a a'5 a.5 5.a a,b a:b 1;2") == "5 a a 5 a | 5 5 | a a | b a | b 1 | 2"
  expect shown("1/a a/1 ab/c a/bc a/b/c") == "1 a a 1 ab c a bc a/b c"
}

test "every apostrophe joins two letters, and anywhere else only separates words" {
  mark = each("'", "‘", "’", "ʼ", "´", "＇", "`", "\u{ff40}")
  letters: List<Text> = ["a", "Z", "é", "я", "Ｔ"]
  neighbors = letters + ["", "5", " ", ",", "`", "'", "™"]
  for before in neighbors {
    for after in neighbors {
      expected = if letters.has(before) and letters.has(after) {
        "{shown(before)}'{shown(after)}"
      } else {
        shown("{before} {after}")
      }

      expect shown("{before}{mark}{after}") == expected
    }
  }
}

test "a word keeps the marks that no single character includes" {
  expect shown("कुत्ता q\u{301}x ٣") == "कुत्ता q\u{301}x ٣"
}

test "case and the way a character was typed make no difference" {
  expect shown("CAN{each("’", "‘", "ʼ", "´")}T Read") == "can't read"
  expect shown("CAFE\u{301} Straße ＤＯＧ") == "café strasse dog"
  expect shown("le\u{ad}ak") == "leak"
}

// The search marks words off with spaces and clauses with bars.
test "no word is empty, or has a space or a bar" (text: Text) {
  for word in split(text) {
    expect not word.text.is_empty() and not word.text.has(' ') and not word.text.has('|')
  }
}
