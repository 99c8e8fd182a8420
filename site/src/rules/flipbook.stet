// The record of everything that the cloud was called.
import ./animals { Animal }
import ./naming { Spot }

// What the children saw one time that they looked up, and what they said.
pub type Sighting {
  pub readonly outline: List<Spot>,
  pub readonly name: Animal,
  pub readonly picnic: Int,  // The one that the cloud was bound for, counting from 1.
  pub readonly is_at_picnic: Bool,
}
  claim @name == naming.name(@outline)

pub fn Sighting.new(take outline: List<Spot>, picnic: Int, is_at_picnic: Bool = false) -> Sighting {
  claim result.outline == outline
    and result.picnic == picnic
    and result.is_at_picnic == is_at_picnic

  name = naming.name(outline)
  Sighting { outline, name, picnic, is_at_picnic }
}

// A run of pages on which the cloud kept one name. `last` is part of it.
pub data Chapter { key first: Int, last: Int, name: Animal }

pub fn chapters(pages: [Sighting]) -> List<Chapter> {
  var found = List<Chapter>()
  for i, page in pages {
    if found.last()?.name == page.name {
      found[found.size - 1].last = i
    } else {
      found.push(Chapter { first: i, last: i, name: page.name })
    }
  }

  found
}

// The page on which the cloud best deserved the chapter's name.
pub fn Chapter.cover(self, pages: [Sighting]) -> Int {
  numbers = List.filled_by(@last - @first + 1, i => @first + i)
  numbers.max_by(i => naming.likeness(pages[i].outline, @name)) else panic("a chapter has a page")
}
