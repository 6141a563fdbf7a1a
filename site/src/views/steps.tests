// What the page tests share. They all start from the sample, on 1 March 2027.
import test_tabs { BrowserTab, css, role }
import ../rules/chase { Stage }

pub fn names_in(tab: BrowserTab, stage: Stage) -> List<Text> {
  tab.texts(css(".lane[data-stage={stage.name}] h3"))
}

// The lines of a customer's card, after their name.
pub fn card_of(tab: BrowserTab, name: Str) -> List<Text> {
  tab.texts(css(".customer-card[aria-label=\"{name}\"] > :not(header)"))
}

pub fn move_card(tab: BrowserTab, name: Str, to: Stage) {
  tab.click("Choose a stage for {name}")
  tab.click(role(:menuitem, to.label))
}
