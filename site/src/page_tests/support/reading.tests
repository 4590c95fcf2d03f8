// Reads back what the page shows.
import test_tabs { BoundingBox, BrowserTab, css }
import ./digit_shapes { digit_drawn }

pub fn shows_photo(tab: BrowserTab) -> Bool { tab.count(css(".photo")) == 1 }

// Reads each bib from the shapes that are drawn on it, with a question mark where there are none.
pub fn bibs_in_photo(tab: BrowserTab) -> List<Text> {
  List.filled_by(tab.count(css(".bib")), lane => {
    bib = ".lane:nth-child({lane + 1}) .bib"
    List
      .filled_by(tab.count(css("{bib} .place")), at => {
        digit = "{bib} .place:nth-child({at + 1}) .digit"
        if tab.count(css(digit)) == 0 { return "?" }
        "{digit_drawn(tab, digit) else panic("{digit} isn't an upright digit")}"
      })
      .join("")
  })
}

pub fn numbers_to_copy(tab: BrowserTab) -> List<Text> { tab.texts(css(".to-copy")) }

// What's typed in each entry.
pub fn slots(tab: BrowserTab) -> List<Text> { tab.texts(css(".slot")) }

// The heading of a review, as in ["2 of 2 tagged", "6 of 6 points"].
pub fn marks(tab: BrowserTab) -> List<Text> { tab.texts(css(".review hgroup > *")) }

// What a review says of each slip.
pub fn remarks(tab: BrowserTab) -> List<Text> { tab.texts(css(".remark")) }

// A photo's runners, digits each, viewing time and extra practice.
pub fn dials(tab: BrowserTab) -> List<Text> { tab.texts(css(".dial dd")) }

// Why the next photo will differ from the one that was marked.
pub fn reason(tab: BrowserTab) -> Text { tab.texts(css(".reason")).join("") }

// The row of figures in the report, or in a batch's result.
pub fn figures(tab: BrowserTab) -> List<Text> { tab.texts(css(".stats dd")) }

// The report's list of batches, with a bar between the cells.
pub fn batch_rows(tab: BrowserTab) -> List<Text> {
  tab.texts(css(".batches tbody tr > *")).chunks(6).map(cells => cells.join(" | "))
}

pub fn fits_across(tab: BrowserTab) -> Bool { not tab.overflows_horizontally(css("html")) }

pub fn is_inside(inner: BoundingBox, outer: BoundingBox) -> Bool {
  inner.x >= outer.x
    and inner.y >= outer.y
    and inner.x + inner.width <= outer.x + outer.width
    and inner.y + inner.height <= outer.y + outer.height
}
