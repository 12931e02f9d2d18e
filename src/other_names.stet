// Keeps other children off one child's page. A row's type comes from the child's own mail, but can
// still have another's name, as in "Speech, with Ben".
import ./caseload { Caseload, Student }
import ./names

pub type OtherNames {
  words: Set<Text> = Set(),           // those that have two or more letters
  initials: Set<List<Text>> = Set(),  // each name that has no such word, as in "J. K."
}

pub fn OtherNames.new(load: Caseload, child: Student) -> OtherNames {
  // No other student is left out, and nor is a word that the child's own name shares.
  claim every _, student in load.students {
    if student != child {
      every word in student.name.naming_words() {
        if word.char_count() >= 2 { result.words.has(word) }
      }
    }
  }

  var others = OtherNames {}
  for _, student in load.students {
    if student == child { continue }
    name = student.name.naming_words()
    for word in name {
      if word.char_count() >= 2 { others.words.add(word) }
    }

    if not name.is_empty() and name.all(word => word.char_count() == 1) {
      others.initials.add(name.keys())
    }
  }

  others
}

// Returns the text, unless it may name one of the others.
pub fn OtherNames.screen(self, text: Str) -> Text {
  claim result == "withheld"
    or (result == text and every word in names.words(text) { not @words.has(word) })

  words = names.words(text)
  is_naming = words.any(word => @words.has(word))
    or @initials.any(name => name.all(letter => words.has(letter)))
  if is_naming { "withheld" } else { text }
}
