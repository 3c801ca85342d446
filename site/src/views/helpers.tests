// Opens the page for a test, and reads back what it shows.
import test_tabs { BrowserTab, css, open_tab }
import ../setup { Setup }
import ../sharing { address_of }

// A fresh page, on which this example's button has been clicked.
pub fn open_example(label: Str) -> BrowserTab {
  tab = open_tab("/")
  tab.click(label)
  tab
}

// A page that's opened by a link to this download.
pub fn open_download(setup: Setup) -> BrowserTab { open_tab("/{address_of(setup)}") }

pub fn text_of(tab: BrowserTab, selector: Str) -> Text {
  [text] = tab.texts(css(selector)) else panic("the selector doesn't match just one element")
  text
}

// The total time, to the microsecond.
pub fn total(tab: BrowserTab) -> Text { text_of(tab, "#exact-total") }

// What's named as the bottleneck, and why.
pub fn culprit(tab: BrowserTab) -> Text { text_of(tab, ".verdict mark") }
pub fn reason(tab: BrowserTab) -> Text { text_of(tab, ".verdict p") }

pub data DoublingRow { input: Text, doubled: Text, total: Text, effect: Text }

// The table of doublings, from top to bottom.
pub fn doubling_rows(tab: BrowserTab) -> List<DoublingRow> {
  tab.texts(css(".savings tbody tr > :nth-child(-n + 4)")).chunks(4).map(cells => DoublingRow {
    input: cells[0],
    doubled: cells[1],
    total: cells[2],
    effect: cells[3],
  })
}

pub fn doubling_of(tab: BrowserTab, input: Str) -> DoublingRow? {
  doubling_rows(tab).first_where(row => row.input == input)
}

pub fn DoublingRow.line(self) -> Text { "{@input} | {@doubled} | {@total} | {@effect}" }

// A percentage from an element's style, such as its top or its width, to one decimal place.
pub fn percent(tab: BrowserTab, selector: Str, property: Str) -> Text {
  style = tab.attribute(css(selector), "style") else panic("it has no style")
  value = style.cut_text("{property}:").1 else panic("it has no such property")
  (value.cut('%').0.trim().to_float() else panic("that isn't a percentage")).to_fixed(1)
}
