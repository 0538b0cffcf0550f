// Helpers for the page tests.
import json
import test_tabs { BrowserTab, css, open_blank_tab }
import ./rules/game { Game, Move }
import ./rules/journal { Entry, Journal, Month }

// A game in which these moves were made on the first day.
pub fn story(moves: [Move], month: Month = 0) -> Journal {
  Journal { seed: 1, month, entries: moves.map(move => Entry { month: 0, move }) }
}

pub fn open_game(saved: Journal) -> BrowserTab {
  tab = open_blank_tab()
  tab.store(:local, "journal", json.encode(saved))
  tab.set_frame_rate(4)
  tab.visit("/")
  tab
}

pub fn text_of(tab: BrowserTab, selector: Str) -> Text { tab.texts(css(selector)).join(" | ") }
