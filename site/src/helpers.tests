// Steps and questions that the page tests share.
import json
import test_tabs { BrowserTab, css, open_tab }
import ./cast { name_of }
import ./rules/evening { Evening }
import ./rules/pairing { guests }
import ./rules/party { Party }

// At the vicarage, seed 1 hides Ada with Greta, Clara with Hugo, and Edith with Leela.
pub fn open_party(party: Party = :vicarage, seed: Int = 1) -> BrowserTab {
  tab = open_tab("/")
  tab.store(:local, "season", json.encode(Evening(party, seed)))
  tab.reload()
  tab
}

pub fn serve(tab: BrowserTab) { tab.click(css("button", showing: "Serve dinner")) }

pub fn figure(name: Str) -> Text { css(".guest", text: name) }

pub fn swap(tab: BrowserTab, one: Str, other: Str) {
  tab.click(figure(one))
  tab.click(figure(other))
}

// The initials of the guests at an aunt's table.
pub fn company_of(tab: BrowserTab, aunt: Str) -> Text {
  guests
    .filter(
      guest => tab.attribute(figure(name_of(guest)), "aria-description") == "At Aunt {aunt}’s table"
    )
    .map(guest => name_of(guest)[..1])
    .join("")
}
