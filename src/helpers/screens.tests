// Steps and questions on the page, for scenes.
import test_tabs { BrowserTab, css }
import ./samples { march }

pub fn sign_in_by_form(tab: BrowserTab, name: Str, password: Str) {
  tab.type("Email", "{name}@example.com")
  tab.type("Password", password)
  tab.click("Sign in")
}

// Chooses the tomme on the booking form.
pub fn fill_in(tab: BrowserTab, wheels: Int, day_of_march: Int) {
  tab.click("Tomme")
  tab.type("Wheels", "{wheels}")
  tab.type("Arrival", "{march(day_of_march)}")
}

// The days in a batch's diary that have this mark.
pub fn days_marked(tab: BrowserTab, label: Str) -> List<Text> {
  tab.texts(css(".diary-day:has([aria-label='{label}'])"))
}

// The messages that are shown beside one of the recipe editor's fields.
pub fn errors_beside(tab: BrowserTab, label: Str) -> List<Text> {
  tab.texts(css("div:has(> label > [aria-label='{label}']) .field-error"))
}
