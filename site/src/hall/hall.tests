import test_tabs { css }
import ../playing { open_game }

test "a line of sight runs from whoever is seen to their watcher" with test_tabs {
  // San Siesta sits at the far left and watches Kipland, who watches the clerk in the middle.
  tab = open_game()
  expect tab.count(css(`.thread[d^="M350.5 "][d*=" 175.5 "]`)) == 1
  expect tab.count(css(`.thread[d^="M500.0 "][d*=" 350.5 "]`)) == 1
  expect tab.count(css(".thread")) == 4
}
