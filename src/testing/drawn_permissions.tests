// Draws the permissions of folders, and judges who is kept out with none of the program's own code.
import random
import ./fixtures { pick }

pub data Permissions { mode: Int, user: Int, group: Int }

// With just two owners and two groups, private folders often match.
pub fn draw(edit rng: random.Rng) -> Permissions {
  modes: List<Int> = if rng.chance(0.6) {
    [0o755, 0o775, 0o701]
  } else {
    [0o700, 0o764, 0o750, 0o770, 0o2770]
  }

  Permissions { mode: pick(edit rng, modes), user: rng.below(2), group: rng.below(2) }
}

fn Permissions.audience(self) -> Text {
  if @mode % 2 == 1 { return "anyone" }
  if @mode / 8 % 2 == 1 { "group {@group}" } else { "owner {@user}" }
}

// Whom each folder above a file is private to, from its building's own folder down.
pub fn audiences(path: Str, folders: Map<Text, Permissions>) -> List<Text> {
  (parent, some(_)) = path.cut_last('/') else return []
  audiences(parent, folders) + [folders[parent].audience()]
}

pub fn is_as_private(before: [Text], after: [Text]) -> Bool {
  has_owner = after.any(audience => audience.starts_with("owner"))
  before.all(audience => {
    audience == "anyone" or after.has(audience) or (audience.starts_with("group") and has_owner)
  })
}
