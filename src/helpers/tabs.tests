// What scenes do in a tab, and read back from it.
import test_tabs { BrowserTab, css }
import ./lessons { Lesson, up_to }

// ## Accounts

pub fn sign_in_by_form(tab: BrowserTab, name: Str, password: Str) {
  tab.type("Email", "{name}@example.com")
  tab.type("Password", password)
  tab.click("Sign in")
}

pub fn sign_out(tab: BrowserTab) {
  tab.click("Account menu")
  tab.click("Sign out")
}

// ## The editor

pub fn require_by_form(tab: BrowserTab, earlier: Str, later: Str, reason: Str) {
  tab.click("Add requirement")
  tab.type("This step", earlier)
  tab.type("must come before", later)
  tab.type("because", reason)
  tab.click("Save requirement")
}

pub fn explain_by_form(tab: BrowserTab, text: Str, reason: Str) {
  tab.click("Edit {text}")
  tab.type("Why it's needed", reason)
  tab.click("Save")
}

// ## The board

pub fn go_to_board(tab: BrowserTab) {
  if tab.is_visible("Try another order") { tab.click("Try another order") }
}

// `steps` has the steps' texts, with spaces between them.
pub fn choose(tab: BrowserTab, steps: Str) {
  for text in steps.words() { tab.click("Add {text}") }
}

// The numbers are those that the editor gives the steps.
pub fn choose_by_number(tab: BrowserTab, job: Lesson, numbers: [Int]) {
  steps = job.draft().steps
  for number in numbers { tab.click("Add {steps[number - 1].text}") }
}

// The texts of the steps under "Your order".
pub fn board(tab: BrowserTab) -> List<Text> { tab.texts(css(".answer .step-text")) }

// Each badge in a list of steps, after the number of the step that has it.
pub fn marks(tab: BrowserTab, list: Str) -> List<Text> {
  up_to(tab.count(css("{list} > li"))).flat_map(number => {
    tab.texts(css("{list} > li:nth-child({number}) .badge")).map(words => "{number}: {words}")
  })
}

// ## Layout

// Whether all of an element is between the top bar and the foot of a window of this height.
pub fn is_in_view(tab: BrowserTab, target: Str, height: Int) -> Bool {
  (bar, box) = (tab.bounding_box(css(".shell > header")), tab.bounding_box(target))
  box.y >= max(bar.y + bar.height, 0.0) and box.y + box.height <= F64(height)
}

// For each row that's a text and then buttons, how much more room there is to the right of its last
// button than to the left of its text, in whole pixels.
pub fn slack_in(tab: BrowserTab, row: Str) -> List<Int> {
  rows = tab.bounding_boxes(css(row))
  texts = tab.bounding_boxes(css("{row} > :first-child"))
  buttons = tab.bounding_boxes(css("{row} > button:last-of-type"))
  List.filled_by(rows.size, at => {
    right = rows[at].x + rows[at].width - (buttons[at].x + buttons[at].width)
    (right - (texts[at].x - rows[at].x)).round().to_int() else panic("a box has a finite size")
  })
}
