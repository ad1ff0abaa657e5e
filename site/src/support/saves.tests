// Writes and reads the browser's save, for the page's tests. It has its own copy of the slot's name
// and layout, so that a change to the page's is noticed.
import json { Json }
import test_tabs { BrowserTab, open_blank_tab }
import ../picture { Picture }
import ../rehearsal { Act }

const slot_name = "rehearsal"

data Save is Json { picture: Picture, journal: List<Act> }

// Reading this passes over the picture, which may be half a megabyte.
data SavedActs is Json { journal: List<Act> }

pub fn save_of(journal: [Act], picture: Picture = :maguey) -> Text {
  json.encode(Save { picture, journal })
}

// This is another tab's save, or with none its clearing of storage. A tab that's frozen, or in the
// back/forward cache, doesn't hear of it.
pub fn store_save(tab: BrowserTab, save: Str?, is_heard: Bool = true) {
  tab.store(:local, slot_name, save, is_heard: is_heard)
}

pub fn open_save(save: Str, browser: Str = "tab") -> BrowserTab {
  tab = open_blank_tab(browser: browser)
  store_save(tab, save)
  tab.visit("/")
  tab
}

pub fn stored_save(tab: BrowserTab) -> Text? { tab.stored(:local, slot_name) }

pub fn saved_journal(tab: BrowserTab) -> List<Act> {
  json.decode<SavedActs>(stored_save(tab) else "").journal
}

pub fn saved_strokes(tab: BrowserTab) -> Int {
  saved_journal(tab).count(act => act is :cut(_, _, _))
}
