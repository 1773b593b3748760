import test_tabs { css, open_tab, wait }
import ./player {
  drive_figure_eight, figures, hold, listed, open_lunch, open_muted, unwind, win_wedding_feast,
}

with test_tabs

test "choosing a lunch in the middle of another starts it afresh" {
  set_time_limit(120s)
  tab = open_tab("/")
  hold(tab, "up", 1s)
  tab.click(css("nav .title", text: "The Pretzel"))
  expect tab.texts(css(".rail li")) == ["Jade", "Chili", "Jade", "Chili"]
  expect figures(tab) == ["4", "0:00.0", "0"] and tab.is_visible("Take under 30 seconds")
}

test "a win earns the stars that it should, which outlast a reload" {
  set_time_limit(120s)
  tab = open_muted()
  hold(tab, "up", 1s)
  unwind(tab)
  time = figures(tab)[1]
  expect tab.texts(css(".met")) == ["Earned: Straighten the line", "Earned: Take under 15 seconds"]
  expect tab.texts(css(".receipt li:has(.earned)")) == tab.texts(css(".met"))
  tab.click("Next lunch")
  expect tab.texts(css(`nav [aria-current="true"] .title`)) == ["Second Helping"]
  expect tab.texts(css(".receipt h2")) == ["Second Helping"] and tab.count(css(".met")) == 0
  tab.reload()
  expect tab.texts(css("nav small")) == [time] and tab.count(css("nav .earned")) == 2
  expect tab.attribute(css("nav button:first-of-type .stars"), "aria-label") == "2 stars"
}

test "a slower win with no bumps keeps the saved time, and adds its star" {
  set_time_limit(120s)
  tab = open_muted()
  tab.store(:local, "scores", `{"best":{"Figure Eight":{"ticks":466,"bumps":1}}}`)
  expect tab.count(css("nav .earned")) == 2
  drive_figure_eight(tab)
  expect figures(tab) == ["0", "0:10.2", "0"]
  expect tab.texts(css("nav button:has(small)")) == ["Figure Eight 0:07.7"]
  expect tab.count(css("nav button:first-of-type .earned")) == 3
}

test "a Chef's Surprise earns stars on the receipt, and its score is stored but not on the menu" {
  set_time_limit(120s)
  tab = open_lunch("Chef's Surprise")
  unwind(tab)
  expect tab.texts(css(".met")).has("Earned: Straighten the line")
  expect tab.texts(css(".receipt li:has(.earned)")) == tab.texts(css(".met"))
  expect tab.count(css("nav small, nav .earned")) == 0
  expect tab.stored(:local, "scores") is some(scores)
    and scores.starts_with(`{"best":{"Chef's Surprise":{"ticks":`)
}

test "a surprise stays the same when it's started over, and changes when it's ordered again" {
  tab = open_tab("/")
  tab.click("Chef's Surprise")
  first = tab.attribute(css(".ribbon"), "d")
  tab.click("Start over")
  expect tab.attribute(css(".ribbon"), "d") == first
  tab.click(css("nav .title", text: "Chef's Surprise"))
  expect tab.attribute(css(".ribbon"), "d") != first
}

test "lunch is still served if the scores can't be read or saved" {
  set_time_limit(120s)
  tab = open_muted()
  tab.store(:local, "scores", "soy sauce")
  tab.set_storage_full(true)
  unwind(tab)
  wait(5s)
  expect tab.is_visible("All 33 customers were served, in the order that they came.")
}

test "the lunch after a surprise is another surprise" {
  set_time_limit(120s)
  tab = open_muted()
  tab.click("Chef's Surprise")
  first = tab.attribute(css(".ribbon"), "d")
  unwind(tab)
  tab.click("Next lunch")
  expect tab.texts(css(".receipt h2")) == ["Chef's Surprise"] and figures(tab)[1] == "0:00.0"
  expect tab.attribute(css(".ribbon"), "d") != first
}

test "a banquet's time and stars outlast a reload, beside those from before there were banquets" {
  set_time_limit(120s)
  tab = open_lunch("Wedding Feast")
  tab.store(:local, "scores", `{"best":{"Figure Eight":{"ticks":466,"bumps":1}}}`)
  win_wedding_feast(tab)
  (time, stars) = (figures(tab)[1], tab.count(css(".met")))
  expect tab.texts(css(".met")).has("Earned: Take under 20 seconds")
  tab.reload()
  expect tab.texts(css("nav button:has(small)")) == ["Figure Eight 0:07.7", "Wedding Feast {time}"]
  expect tab.count(css("nav button:first-of-type .earned")) == 2
  expect tab.count(css("nav .earned")) == 2 + stars
}

test "Wedding Feast leads to Banquet Surprise" {
  set_time_limit(120s)
  tab = open_lunch("Wedding Feast")
  expect tab.is_visible("2 folds left")
  win_wedding_feast(tab)
  tab.click("Next lunch")
  expect tab.texts(css(`.receipt h2, nav [aria-current="true"]`))
    == ["Banquet Surprise", "Banquet Surprise"]
  expect tab.is_visible("1 fold left")
}

test "a Banquet Surprise saves no score, and leads to another" {
  set_time_limit(240s)
  tab = open_lunch("Banquet Surprise")
  first = listed(tab)
  tab.click("Start over")
  expect listed(tab) == first
  unwind(tab)
  tab.click("Next lunch")
  expect tab.texts(css(".receipt h2")) == ["Banquet Surprise"] and listed(tab) != first
  expect tab.stored(:local, "scores") is none
}
