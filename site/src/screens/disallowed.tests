import test_tabs { css, open_tab }

with test_tabs

test "the double claims are listed with their reasons and their total" {
  tab = open_tab("/#disallowed/claimed_twice")
  expect tab.texts(css(".headline")) == ["€6,401.73 of €240,335.71"]
  expect tab.texts(css("tbody td:last-child"))
    == ["€2,059.69", "€1,768.52", "€1,315.00", "€1,258.52"]
  expect tab.texts(css("tbody td:nth-child(4)")) == [
    "Other grants already have 59 h of this project's hours, at €34.91 an hour: 20 h in May 2026, 26 h in Jun 2026, and 13 h in Oct 2026.",
    "€7,428.76 of its €12,578.31 in the period has been charged to Olatu. That leaves €5,149.55 of this project's €6,918.07.",
    "€1,315.00 of its €5,260.00 in the period has been charged to Birzikla. That leaves €3,945.00 of this project's €5,260.00.",
    "€10,800.00 of its €10,800.00 price has been charged to Olatu. That leaves €0.00 of this project's €1,258.52.",
  ]
}

test "the whole list adds up to all that's disallowed, and a search narrows it" {
  tab = open_tab("/#disallowed")
  expect tab.texts(css(".headline")) == ["€240,335.71 in all"]
  tab.type("Search", "maite")
  expect tab.texts(css(".headline")) == ["€39,198.12 of €240,335.71"]
  expect tab.texts(css("tbody td:nth-child(4)")) == [
    "An hour costs €46.39 and the ceiling is €42.00, so €4.39 comes off each of 807.14 h.",
    "368.57 h on Olatu, at €46.39 an hour.",
    "198.29 h on the cooperative's other work, at €46.39 an hour.",
    "Pay for Jan 2026 and 15 days of Feb 2026.",
    "The hourly cost and each amount are rounded down to the cent.",
  ]
}

test "a limit's cut is shared among the category's lines" {
  tab = open_tab("/#disallowed/over_limit")
  expect tab.texts(css("tbody td:last-child")) == ["€622.79", "€272.01"]
  expect tab.texts(css("tbody td:nth-child(4)"))[0]
    == "Travel came to €3,894.80, and its limit is €3,000.00. The cut is shared in proportion."
}
