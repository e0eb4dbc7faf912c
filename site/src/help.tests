import test_tabs { css, role }
import ./helpers { resume_game, saved_text }

with test_tabs

test "the help explains amber, practice and the drops, and lists their keys" {
  tab = resume_game(saved_text(:floor, 8, 1))
  tab.click("Help")
  expect tab.has_text(role(:dialog), "An amber arc ends in a warning triangle.")
  expect tab.has_text(role(:dialog), "Practice lets you throw with any amount of water")
  expect tab.has_text(
    role(:dialog),
    "Press a drop, or a key from 1 to 8, to sip down to that level",
  )
  expect tab.texts(css(".shortcuts dt")).has("Set the water to 8 sips")
  expect tab.texts(css(".shortcuts dd")).filter(key => key.to_int() is not none).join("")
    == "12345678"
}
