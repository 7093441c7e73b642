import test_tabs { css }

import ./support/stocking { nth_game, stocked }

// These take in the shortest and the longest of the first 20,000 pieces, and a slip in a last row.
test "the labels are upright, legible and clear of everything, however the lace lies"
    with test_tabs {
  set_time_limit(120s)
  game = each(
    "apprentice-6 EDF",
    "apprentice-14575 AAA",
    "lacemaker-17954 AAAA",
    "virtuoso-6240 AAAAA",
    "virtuoso-19754 AAAAA",
  )
  tab = stocked("/", [game])
  tab.set_reduced_motion(true)
  tab.click("Sample book")
  tab.click(nth_game(1))
  for (width, height) in [(320, 480), (390, 800), (667, 300), (768, 400), (1280, 800)] {
    tab.resize(width, height)
    frame = tab.bounding_box(css(".whole-lace"))
    labels = tab.bounding_boxes(css(".labels text"))
    others = tab.bounding_boxes(
      css(".whole-lace :is(.threads, .fringe, .pause-line path, circle), .finished button")
    )
    expect labels.size == tab.count(css(".whole-lace .fringe, .pause-line"))
    for i, box in labels {
      expect frame.x <= box.x and box.x + box.width <= frame.x + frame.width
      expect frame.y <= box.y and box.y + box.height <= frame.y + frame.height
      expect box.height >= 12.0 and not (labels[..i] + others).any(it => it.overlaps(box))
    }

    expect tab.bounding_boxes(css(".end-letter")).all(it => it.height > it.width)
    expect tab.bounding_boxes(css(".row-label :first-child")).all(it => it.width > it.height)
  }
}
