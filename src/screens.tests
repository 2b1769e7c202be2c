// The steps on the page that scenes share. account.tests has those for joining and signing in.
import test_tabs { BrowserTab, css, open_blank_tab }
import ../share/means { Means }
import ./account { sign_in_by_form }
import ./office { Office }

// A new browser in that time zone, with this user signed in.
pub fn screen_in(zone: Str, user: Str) -> BrowserTab {
  tab = open_blank_tab(browser: "{user} in {zone}")
  tab.set_time_zone(zone)
  tab.visit("/")
  sign_in_by_form(tab, user, "a-password")
  tab
}

// Logs an attempt to reach Mary. `made` is a time such as "2027-03-01T18:00", or "" for now.
pub fn log_by_form(tab: BrowserTab, means: Means, outcome: Str = "Not reached", made: Str = "") {
  for target in ["Log an attempt to reach Mary Hale", means.label, outcome] { tab.click(target) }
  if not made.is_empty() { tab.type("When it was made, if not just now", made) }
  tab.type("Note", "No reply")
  tab.click("Log the attempt")
}

// Moves a kind up one place by the keyboard.
pub fn move_up(tab: BrowserTab, name: Str) {
  tab.press_in("Move {name}", "space")
  tab.press("up")
  tab.press("space")
}

// What the card, the last look and the record each say under "Passed over". This carries it out.
pub fn passed_over_on_each_screen(office: Office, title: Str) -> List<Text> {
  tab = office.directors_tab()
  on_card = tab.texts(css("[aria-label='{title}'] .passed-over li > div"))
  tab.click("Carry out {title}")
  expect tab.texts(css("dialog .passed-over li > div")) == on_card
  tab.click("Mark as carried out")
  tab.click("Record of {title}")
  expect tab.texts(css(".record .passed-over li > div")) == on_card
  on_card
}
