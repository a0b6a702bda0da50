// Steps and questions that the page tests share.
import test_tabs { BrowserTab, css }
import ./cast { name_of }
import ./rules/pairing { guests }

pub fn figure(name: Str) -> Text { css(".guest", text: name) }

pub fn swap(tab: BrowserTab, one: Str, other: Str) {
  tab.click(figure(one))
  tab.click(figure(other))
}

// The initials of the guests at an aunt's table.
pub fn company_of(tab: BrowserTab, aunt: Str) -> Text {
  guests
    .filter(
      guest => tab.attribute(figure(name_of(guest)), "aria-description") == "At Aunt {aunt}’s table"
    )
    .map(guest => name_of(guest)[..1])
    .join("")
}
