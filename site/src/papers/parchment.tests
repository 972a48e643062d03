import test_tabs { css, role }
import ../playing { open_game, play }

with test_tabs

test "the treaty is blank until a day is over, and can then be read from its minutes" {
  tab = open_game()
  tab.click("Treaty")
  expect tab.has_text(css(".blank"), "still blank")
  tab.click("Close")
  play(tab, [14])
  tab.click("Read the treaty")
  expect tab.texts(css(".parchment ol li")) == ["All geese shall be made admirals."]
  expect tab.texts(css(".summary")) == ["1 article, worth −3 to the world"]
  tab.click("Close")
  expect tab.is_visible("Try again")
}

test "the treaty numbers the articles of every day, as they were amended" {
  tab = open_game(after: [(1, [6, 21]), (4, [5, 15, 30])])
  tab.click("Treaty")
  expect tab.texts(css(".parchment h4")) == ["Day 1: Opening Remarks", "Day 4: As Amended"]
  expect tab.texts(css(`.parchment ol[start="3"] li`)) == [
    "Ships in distress shall be rescued at once, whatever their flag.",
    "The great river shall be kept clean, from source to sea.",
  ]
  expect tab.texts(css(".summary")) == ["4 articles, worth +13 to the world"]
  expect tab.count(css(".signatures li")) == 8
  tab.click("Amendments")
  expect tab.has_text(role(:tabpanel), "noted in the minutes")
}

test "the treaty can be taken home as a file" {
  tab = open_game(after: [(1, [6]), (2, [4])])
  tab.click("Treaty")
  tab.click("Take it home")
  expect tab.downloads()[0].text() == """
    The Treaty of the Long Afternoon

    We, the undersigned nations, being wide awake throughout, agree as follows.

    Day 1: Opening Remarks
    1. The war shall be called off.

    Day 2: Late Arrivals
    2. Grain shall be shared in a famine.
    3. Lighthouses shall be kept lit.

    Signed by Dozania, Kipland, San Siesta, Upper Duvet, The Pajamas, Lethargia.

    """
}

test "the file has each article as it was amended" {
  tab = open_game(after: [(4, [5, 15, 30])])
  tab.click("Treaty")
  tab.click("Take it home")
  expect tab.downloads()[0].text().lines()[4..7] == [
    "Day 4: As Amended",
    "1. Ships in distress shall be rescued at once, whatever their flag.",
    "2. The great river shall be kept clean, from source to sea.",
  ]
}

test "the amendments strike out the old words and add the new, in just the amended articles" {
  tab = open_game(after: [(1, [6, 21]), (4, [5, 15, 30])])
  tab.click("Treaty")
  tab.click("Amendments")
  expect tab.texts(css("del")) == ["noted in the minutes"]
  expect tab.texts(css("ins")) == ["rescued at once, whatever their flag", ", from source to sea"]
  expect tab.count(css("[role=tabpanel] p")) == 2
  tab.store(:local, "diary", `{"best_yawns":[[6,21]]}`)
  expect tab.is_visible("Every article stands just as it was first passed.")
}
