// Keeps the bests in the browser, where all of its tabs share them. The world has its own copy, so
// it plays on if they can't be read or saved.
import storage
import ./bests { Bests }

live saved = storage.slot("bests", Bests(), shows_notice: false, on.outside_change: put_back())
var from_this_tab = Bests()

// A tab that was frozen may not have heard what the others saved.
pub fn load() -> Bests {
  @saved.read_again()
  @saved.value
}

pub fn save(bests: Bests) {
  @from_this_tab = bests
  @saved.change(it => it.merge(bests))
}

// A browser has no lock, so a tab that saves at the same moment may write over a better total.
fn put_back() {
  var merged = copy @saved.found else return
  merged.merge(@from_this_tab)
  if merged != @saved.value { save(merged) }
}
