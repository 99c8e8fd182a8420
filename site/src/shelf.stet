// Keeps the album in the browser, where every tab shares it.
//
// A browser has no lock on its storage, so nothing is ever overwritten. Each cloud is saved under a
// key of its own, and a place is the best of those that are in its animal's folder. If two tabs
// save at the same moment, both clouds are there for a while, and the better one shows.
import page
import storage
import ./rules/album { Album, Gain, Keepsake }
import ./rules/animals { Animal }

const root = "album/"

// Each emptying leaves a new mark here, to tell the other tabs.
const mark_key = "album/emptied"

// What the browser had when it was last asked.
var saved = load()
var mark = Storage.get(:local, mark_key)

// The clouds that it wouldn't take.
var unsaved = Album()

pub live kept = @saved.joined(@unsaved)
pub live has_unsaved = @kept != @saved

live other_tabs = storage.watch(root, on.outside_change: catch_up())

// A tab that was asleep may not have heard of another's change.
pub fn catch_up() {
  // Emptying takes this tab's unsaved clouds too. If there was no room for its mark, it shows as a
  // folder that has gone.
  latest = Storage.get(:local, mark_key)
  if latest != @mark or @saved.clouds().any(cloud => keys_in(folder(cloud.animal)).is_empty()) {
    @unsaved = Album()
  }

  @mark = latest
  @saved = load()
}

pub fn empty() {
  for key in keys_in(root) { remove(key) }
  _ = Storage.set(:local, mark_key, page.uuid())
  @unsaved = Album()
  catch_up()
}

// Offers a cloud to the album, and saves whatever hasn't been saved yet.
pub fn add(cloud: Keepsake) -> Gain? {
  claim never uses Storage.set except [save]

  catch_up()
  gain = @kept.gain_from(cloud)
  @unsaved.offer(cloud)

  var refused = Album()
  for waiting in @unsaved.clouds() {
    if not save(waiting) { refused.offer(waiting) }
  }

  @unsaved = refused
  @saved = load()
  gain
}

// Returns whether the browser now has this cloud, or one that's as good.
fn save(cloud: Keepsake) -> Bool {
  // A saved cloud is only removed once a better one has been written.
  claim before remove(key) {
    last load_from(judged) returned found and judged.has(key) and found.gain_from(cloud) is not none
  }

  claim before remove(_) { write(cloud) returned true }
  claim never uses Storage.set except [write, remove]

  keys = keys_in(folder(cloud.animal))
  if load_from(keys).gain_from(cloud) is none { return true }
  if not write(cloud) { return false }
  for key in keys { remove(key) }
  true
}

fn write(cloud: Keepsake) -> Bool {
  Storage.set(:local, "{folder(cloud.animal)}{page.uuid()}", cloud.encode())
}

fn remove(key: Str) { _ = Storage.set(:local, key, none) }

fn load() -> Album { load_from(keys_in(root)) }

// It leaves out a cloud that's damaged, or that's in another animal's folder.
fn load_from(keys: [Text]) -> Album {
  var found = Album()
  for key in keys {
    text = Storage.get(:local, key) else continue
    cloud = Keepsake.decode(text) else continue
    if key.starts_with(folder(cloud.animal)) { found.offer(cloud) }
  }

  found
}

fn folder(animal: Animal) -> Text { "{root}{animal.name}/" }

fn keys_in(prefix: Str) -> List<Text> {
  Storage.keys(:local).filter(key => key.starts_with(prefix))
}
