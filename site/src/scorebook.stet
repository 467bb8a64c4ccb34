// Keeps the bests in the browser, where all of its tabs share them. The world has its own copy, so
// it plays on if they can't be read or saved.
import json
import storage
import ./bests { Bests }

const key = "bests"

live other_tabs = storage.watch(key, on.outside_change: put_back())
var from_this_tab = Bests()

// This is none if nothing that can be read is saved.
pub fn load() -> Bests? { json.try_decode<Bests>(try Storage.get(:local, key)) }

pub fn save(bests: Bests) {
  @from_this_tab = bests
  saved = load() else Bests()
  var merged = copy saved
  merged.merge(bests)
  if merged != saved { _ = Storage.set(:local, key, json.encode(merged)) }
}

// A browser has no lock, so a tab that saves at the same moment may write over a better total.
fn put_back() {
  if load() is not none { save(copy @from_this_tab) }
}
