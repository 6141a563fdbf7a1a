// Follows the example in README.md, with the very lines that it shows.
import test_tabs { css, open_tab, role }
import ./views/steps { card_of, come_back, hold_on, paste, show }

with test_tabs

const readme: Str = embed "../../README.md"

test "the example runs as shown, now and in years to come" {
  set_time_limit(120s)
  [_, invoices, _, receipts, _, split, _, letter, _] =
    readme.split_text("```").list().map(it => Text(it.trim())) else panic("it has four blocks")

  tab = come_back(open_tab("/"), days: each(0, 3650))
  paste(tab, :invoices, [invoices])
  tab.click("Add 4 invoices")
  expect tab.texts(css(".lane h3")) == ["Oak Joinery"]
    and card_of(tab, "Oak Joinery")[0] == "$830.00"
  expect tab.texts(css(".set-aside li p"))[0] == "A-104 · $90.00"

  paste(tab, :receipts, [receipts])
  tab.click("Add 1 receipt")
  expect tab.texts(css(".holds")) == ["Holding Oak Joinery"]
  expect tab.texts(css(".proposal li")).join("\n") == split
  expect tab.texts(css(".proposal .badge")) == ["Sure"]
  tab.click("Accept")

  show(tab, :board)
  expect hold_on(tab, "Oak Joinery") is none
  tab.click("Choose a stage for Oak Joinery")
  tab.click(role(:menuitem, "Reminded"))
  tab.click("Copy")
  expect tab.copied() == letter
}
