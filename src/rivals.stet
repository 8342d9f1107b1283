// Looks through a building for other sorts of one number, as "Apt 3 Rear" is beside "Apt 3 Front".
import ./names { Name }
import ./outline { Outline }
import ./spelling
import ./tree { Folder }

// The words of a name that aren't those of an apartment's sections: "front" in "Apt 3 Front lease".
pub fn qualifier(standard: Outline, name: Name) -> List<Text> {
  name.words.filter(word => {
    not standard.sections.any(section => {
      section.needs_apartment and section.phrases.any(phrase => spelling.is_one_of(word, phrase))
    })
  })
}

fn are_same_qualifier(a: [Text], b: [Text]) -> Bool {
  spelling.is_near(a, b) and not names.have_different_positions(a, b)
}

// Whether some folder in `folder` has this number, with another qualifier or with none.
pub fn has_rival(standard: Outline, folder: Folder, number: Text, own_qualifier: [Text]) -> Bool {
  folder.folders.any(inner => {
    is_rival = inner.name.may_have_number(number)
      and not are_same_qualifier(qualifier(standard, inner.name), own_qualifier)
    is_rival or has_rival(standard, inner, number, own_qualifier)
  })
}

// Whether some folder in `folder` has this number and just these words.
pub fn has_namesake(folder: Folder, number: Text, words: [Text]) -> Bool {
  folder.folders.any(inner => {
    is_namesake = inner.name.numbers.has(number) and spelling.is_near(inner.name.words, words)
    is_namesake or has_namesake(inner, number, words)
  })
}
