import test_tabs { css, open_tab }
import ./helpers { saved_match }

with test_tabs

test "a match begins with the seats, the middle child and the length that the lobby shows" {
  tab = open_tab("/")
  for seat in ["Person plays Bo", "Person plays Dev", "Person plays Dev", "Computer plays Ada"] {
    tab.click(seat)
  }

  tab.type("Starts in the middle", "Cleo")
  tab.click("20 rounds")
  expect tab.texts(css(".lobby [aria-pressed=true]"))
    == ["Computer", "Person", "Computer", "Person", "Computer", "20 rounds"]

  tab.click("Start the match")
  expect saved_match(tab).setup == Setup { people: [:bo, :dev], in_middle: :cleo, rounds: 20 }
}
