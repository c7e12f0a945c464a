import test_tabs { css, open_tab }
import ../helpers/page { cell, progress }

with test_tabs

test "taking the best fit for each hole in turn finishes the harbor" {
  set_time_limit(120s)
  tab = open_tab("/")
  for name in ["H6", "I6", "J6", "P6", "C8", "K2", "L2", "B3", "H3", "B5", "P5"] {
    expect tab.is_visible("What fits {name}")
    tab.click(css(".exact .offer:first-child .pick"))
    if name != "P5" { tab.click("Next hole") }
  }

  expect progress(tab) == "Finished! Every border matches." and tab.is_disabled("Next hole")
}

test "a near fit that's placed stays marked, on both sides of its seam" {
  tab = open_tab("/")
  expect progress(tab) == "11 holes"
  tab.click(cell("B5"))
  tab.click("Place Road end by Ines")
  tab.hover(css("h1"))
  expect progress(tab) == "10 holes · 2 tiles clash"
  expect tab.count(css(".board .mark")) == 8
  tab.hover("Place Lane by Ines")
  expect tab.count(css(".board .mark")) == 0
}

test "a hole that nothing fits is crossed out until its neighbor is lifted" {
  tab = open_tab("/")
  tab.click(cell("I6"))
  tab.click("Place Lane by Ines")
  tab.hover("Place Oak by Ines")
  expect tab.count(css(".board .dead-end")) == 0
  tab.hover(css("h1"))
  expect progress(tab) == "10 holes · 1 that nothing fits"
  expect tab.attribute(css(".board g:has(> .dead-end)"), "transform") == "translate(112 80)"
  tab.click("Lift out")
  expect progress(tab) == "11 holes"
}

test "filling the holes is one step, and says what it couldn't do" {
  tab = open_tab("/")
  tab.click("Fill all")
  expect tab.is_visible("Filled 11 holes with exact fits.")
  expect progress(tab) == "Finished! Every border matches."
  tab.click("Undo")
  expect progress(tab) == "11 holes"

  tab.click(cell("I6"))
  tab.click("Place Lane by Ines")
  tab.click("Fill all")
  expect tab.is_visible("Filled 9 holes, and found no exact fit for 1.")
  expect progress(tab) == "1 hole · 1 that nothing fits"
}
