// Reads and fills in the parts of the page that several files' scenes use.
import test_tabs { BrowserTab, css, role }

// The first `width` cells of each row of a table.
pub fn table_rows(tab: BrowserTab, width: Int) -> List<Text> {
  tab.texts(css("tbody tr > :nth-child(-n+{width})")).chunks(width).map(cells => cells.join(" | "))
}

// Each line's name, raw rate and fair rate, from Compare's chart.
pub fn charted(tab: BrowserTab) -> List<Text> {
  tab.texts(css("#rates strong, #rates .figure, #rates .missing"))
    .chunks(3)
    .map(it => it.join(" | "))
}

pub fn fill_in(tab: BrowserTab, line: Str, product: Str, examined: Str, faulty: Str) {
  tab.type(role(:field, "Line"), line)
  tab.type(role(:field, "Product"), product)
  tab.type("Pieces examined", examined)
  tab.type("Faulty pieces", faulty)
}

// The field for faulty pieces in the dialog that Amend opens.
pub const amended_faulty = css("dialog .fields > :last-child input")

pub fn amend_by_form(tab: BrowserTab, faulty: Str) {
  tab.type(amended_faulty, faulty)
  tab.click("Save")
}
