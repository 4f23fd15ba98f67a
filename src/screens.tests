// Reads the parts that several screens have.
import test_tabs { BrowserTab, css }

// A form's messages, beside its fields or at its end.
pub fn errors(tab: BrowserTab) -> List<Text> { tab.texts(css(".field-error, .form-error")) }

pub fn rows(tab: BrowserTab) -> List<Text> { tab.texts(css("tbody tr")) }

// The name that each row of a table leads with.
pub fn names(tab: BrowserTab) -> List<Text> { tab.texts(css(".row-link")) }

// A run's answer, and then its approval.
pub fn standing(tab: BrowserTab) -> List<Text> { tab.texts(css(".run-answer h2, .approval")) }

// A run's answer, and then what's said about tankers.
pub fn run_banner(tab: BrowserTab) -> Text {
  tab.texts(css(".run-answer :is(h2, p, li)")).join(" | ")
}
