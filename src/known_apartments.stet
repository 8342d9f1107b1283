// Which apartments a building is known to have. Some show by their folders' names alone, and the
// rest only as the building is sorted.
import ./names { Vocabulary }
import ./outline { Outline }
import ./tree { Folder }

// A folder was sorted into one of this apartment's sections. `is_in_tenants_folder` means that a
// tenant's name was dropped on the way.
pub data Sighting { number: Text, is_in_tenants_folder: Bool }

// No apartment is in both sets. They're kept apart because one that only a tenant's folder shows
// mustn't change which answers reach the other folders with its number.
pub type KnownApartments {
  pub readonly shown_plainly: Set<Text>,
  pub readonly shown_by_tenants: Set<Text> = Set(),
}

pub fn KnownApartments.named_in(building: Folder) -> KnownApartments {
  KnownApartments { shown_plainly: named_apartments(building) }
}

// Returns whether any of the apartments is new.
pub fn KnownApartments.learn(edit self, sightings: [Sighting]) -> Bool {
  unknown = sightings.filter(each => {
    not @shown_plainly.has(each.number) and not @shown_by_tenants.has(each.number)
  })

  for each in unknown {
    if not each.is_in_tenants_folder { @shown_plainly.add(each.number) }
  }

  for each in unknown {
    if not @shown_plainly.has(each.number) { @shown_by_tenants.add(each.number) }
  }

  not unknown.is_empty()
}

pub fn KnownApartments.forget_tenants(edit self) { @shown_by_tenants = Set() }

fn named_apartments(folder: Folder) -> Set<Text> {
  var numbers = Set<Text>()
  if folder.name.apartment is some(number) { numbers.add(number) }
  for inner in folder.folders { numbers.add_all(named_apartments(inner)) }
  numbers
}

// Beside "Apt PH", "Apt PH pics" is that apartment's. Without it, PH might be any word.
pub fn with_lettered_apartments(standard: Outline, take building: Folder) -> Folder {
  var lettered_apartments = named_apartments(building)
  lettered_apartments.retain(number => not number.chars.any(c => c.is_digit()))
  if not lettered_apartments.is_empty() {
    read_again(standard, Vocabulary { ..standard.vocabulary, lettered_apartments }, edit building)
  }

  building
}

// One of the outline's own names never becomes an apartment's.
fn read_again(standard: Outline, vocabulary: Vocabulary, edit folder: Folder) {
  for edit inner in folder.folders {
    if not standard.sections.any(section => section.name == inner.name.text)
        and vocabulary.with_lettered_apartment(inner.name) is some(name) {
      inner.name = name
    }

    read_again(standard, vocabulary, edit inner)
  }
}
