// The record of everything that the cloud was called.
import ./animals { Animal }
import ./naming { Spot }

// What the children saw one time that they looked up, and what they said.
pub type Sighting {
  pub readonly outline: List<Spot>,
  pub readonly name: Animal,
  pub readonly picnic: Int,  // The one that the cloud was bound for, counting from 1.
  pub readonly is_at_picnic: Bool,
}
  claim @name == naming.name(@outline)

pub fn Sighting.new(take outline: List<Spot>, picnic: Int, is_at_picnic: Bool = false) -> Sighting {
  claim result.outline == outline
    and result.picnic == picnic
    and result.is_at_picnic == is_at_picnic

  name = naming.name(outline)
  Sighting { outline, name, picnic, is_at_picnic }
}

// A run of pages on which the cloud kept one name. `last` is part of it.
pub data Chapter { key first: Int, last: Int, name: Animal }

pub fn chapters(pages: [Sighting]) -> List<Chapter> {
  claim are_chapters_of(result, pages, pages.size)

  var found = List<Chapter>()
  for i, page in pages {
    if found.last()?.name == page.name {
      found[found.size - 1].last = i
    } else {
      found.push(Chapter { first: i, last: i, name: page.name })
    }
  }

  found
}

// The runs go through the first `count` pages in order, and miss none. Each has the name of all of
// its pages, and another name than the run before it.
spec fn are_chapters_of(runs: [Chapter], pages: [Sighting], count: Int) -> Bool {
  if runs.is_empty() { return count == 0 }
  runs[0].first == 0
    and runs[runs.size - 1].last == count - 1
    and every i in 1..runs.size {
      runs[i].first == runs[i - 1].last + 1 and runs[i].name != runs[i - 1].name
    }
    and every run in runs {
      0 <= run.first <= run.last < pages.size
        and every i in run.first..=run.last { pages[i].name == run.name }
    }
}

// The page on which the cloud best deserved the chapter's name.
pub fn Chapter.cover(self, pages: [Sighting]) -> Int {
  claim @first <= result <= @last

  numbers = List.filled_by(@last - @first + 1, i => @first + i)
  numbers.max_by(i => naming.likeness(pages[i].outline, @name)) else panic("a chapter has a page")
}

// The cover of each chapter, in order.
pub fn highlights(pages: [Sighting]) -> List<Sighting> {
  claim result.size == chapters(pages).size
  claim every i, chapter in chapters(pages) { result.get(i)?.name == chapter.name }

  chapters(pages).map(chapter => pages[chapter.cover(pages)])
}
