// The journey's end: a flipbook of everything that the cloud was called.
import icons { Icon }
import widgets/dialog
import ./game
import ./paint/poster
import ./paint/snapshot { Subject }
import ./rules/course { picnics }
import ./rules/flipbook { Sighting }
import ./rules/stars { most_stars }
import ./rules/verdict { Verdict }
import ./shapes { Snapshot }

const page_time = 60ms
const picnic_page_time = 1200ms

pub view Book(pages: List<Sighting>, verdicts: List<Verdict>) {
  var index = 0
  var is_flipping = not Window.matches_media("(prefers-reduced-motion: reduce)")

  task flip {
    run while @is_flipping

    if @index == pages.size - 1 { @index = 0 }
    while @index < pages.size - 1 {
      await sleep(if pages[@index].is_at_picnic { picnic_page_time } else { page_time })
      @index += 1
    }

    @is_flipping = false
  }

  fn turn_to(page: Int) {
    @is_flipping = false
    @index = page
  }

  <div class="book">
    <section class="reader">
      <Leaf page={pages[@index]} is_flipping={@is_flipping}/>
      <div class="thumb">
        <button autofocus on.click={@is_flipping = not @is_flipping}>
          if @is_flipping {
            <Icon name={icons.pause}/>"Stop"
          } else {
            <Icon name={icons.play}/>"Flip"
          }
        </button>
        <input
          type="range"
          aria-label="Page"
          min="1"
          max={pages.size}
          value={@index + 1}
          on.input={turn_to(value - 1)}
        />
        <span id="folio">"{@index + 1} / {pages.size}"</span>
      </div>
    </section>
    <section class="contents">
      <Summary pages={pages} verdicts={verdicts}/>
      <Chapters pages={pages} index={@index} on.turn={turn_to(value)}/>
      <footer>
        <button class="primary" on.click={ask_to_start_over()}>"Start a new day"</button>
        <button on.click={save_poster(pages)}><Icon name={icons.download}/>"Save a poster"</button>
      </footer>
    </section>
  </div>
}

action ask_to_start_over() {
  skip if running

  is_agreed = await dialog.confirm(
    "Let this flipbook go?",
    detail: "A new day begins with an empty one.",
    accept: "Let it go",
    decline: "Keep it",
    is_destructive: true,
  )

  if is_agreed { game.start_over() }
}

fn save_poster(pages: [Sighting]) {
  claim before poster.download(shown) { shown == flipbook.highlights(pages) }

  poster.download(flipbook.highlights(pages))
}

view Leaf(page: Sighting, is_flipping: Bool) {
  <figure class="leaf bound" class.riffling={is_flipping and not page.is_at_picnic}>
    <Snapshot
      subject={Subject.of(page, has_crayon: page.is_at_picnic or not is_flipping)}
      width={1000}
    />
    <figcaption>
      <b>"“{page.name.shout()}” "</b>
      if page.is_at_picnic {
        "at picnic {page.picnic}"
      } else {
        "on the way to picnic {page.picnic}"
      }
    </figcaption>
  </figure>
}

view Summary(pages: List<Sighting>, verdicts: List<Verdict>) {
  live names = Set.of(pages.map(page => page.name)).size
  live granted = verdicts.count(Verdict.is_granted)

  <hgroup>
    <h2>"Everything you were called"</h2>
    <p>
      "You were {@names.with_noun("animal", "different animals")} today, and granted {@granted} of {picnics} wishes."
    </p>
    <p>"You earned {verdicts.sum(Verdict.star_count)} of {picnics * most_stars} stars."</p>
  </hgroup>
}

view Chapters(pages: List<Sighting>, index: Int, on.turn: Int) {
  live chapters = flipbook.chapters(pages)
  live covers = @chapters.map(chapter => chapter.cover(pages))

  <ol>
    for i, chapter in @chapters {
      <li>
        <button
          class="plain"
          aria-current={chapter.first <= index <= chapter.last}
          on.click={on.turn(@covers[i])}
        >
          <Snapshot subject={Subject.of(pages[@covers[i]])} width={240}/>
          {chapter.name.name}
        </button>
      </li>
    }
  </ol>
}
