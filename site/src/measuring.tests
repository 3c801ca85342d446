// Reads back where things are drawn.
import test_tabs { BrowserTab, css }

// A percentage from an element's style, such as its top or its width, to one decimal place.
pub fn percent(tab: BrowserTab, selector: Str, property: Str) -> Text {
  style = tab.attribute(css(selector), "style") else panic("it has no style")
  value = style.cut_text("{property}:").1 else panic("it has no such property")
  (value.cut('%').0.trim().to_float() else panic("that isn't a percentage")).to_fixed(1)
}
