// Reads the page as a tagger would.
import test_tabs { BrowserTab, css }
import ./pictures/bib_picture { strokes }

// Reads each bib from the strokes that are drawn on it, with a question mark where there are none.
pub fn bibs_in_photo(tab: BrowserTab) -> List<Text> {
  List.filled_by(tab.count(css(".bib")), lane => {
    bib = ".lane:nth-child({lane + 1}) .bib"
    List
      .filled_by(tab.count(css("{bib} .place")), at => {
        digit = css("{bib} .place:nth-child({at + 1}) .digit")
        if tab.count(digit) == 0 { return "?" }
        "{strokes.find(tab.attribute(digit, "d") else "") else panic("these strokes are no digit")}"
      })
      .join("")
  })
}
