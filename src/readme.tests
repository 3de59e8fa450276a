// The example in README.md, press by press. Change the two together.
import test_tabs { css, open_tab }
import server/scenarios { checkpoint }
import ./helpers/tabs { sign_in_by_form }
import ./helpers/users { mailed_code }
import ./main { play }

const disconnect = "Open the mainline disconnect"
const lock = "Put your own lock and tag on the disconnect"

const passing_steps: List<Text> = [
  "Check the new relay's part number against the print",
  "Tell building staff that the car is going out of service",
  "Post out-of-service signs at the landings",
  "Park the car, empty, with its doors closed",
  disconnect,
  lock,
  "Test for voltage with a proven meter: live, dead, live",
  "Label the relay's wires",
  "Take out the old relay and wire in the new one",
  "Refit the covers, remove your lock and restore power",
  "Run the empty car to every landing",
  "Take down the signs and hand the car back",
]

test "a newcomer publishes the sample, joins, fails, passes and sees the results"
    with scenarios, test_tabs {
  play(() => {
    desk = open_tab("/")
    sign_in_by_form(desk, "admin", "a-password")
    desk.click("New class")
    desk.type("Class name", "Year 1")
    desk.click("Create class")
    class_code = desk.texts(css(".class-code"))[0]
    desk.click("Start from a sample job")
    desk.click("Publish to class")

    (tab, since) = (open_tab("/", browser: "private"), checkpoint())
    tab.click("Create an account")
    tab.type("Email", "ann@example.com")
    tab.type("Name", "Ann")
    tab.type("Password", "another-long-password")
    tab.click("Join")
    tab.type("Code", mailed_code("ann", since))
    tab.click("Join")
    tab.type("Class code", class_code)
    tab.click("Join class")
    tab.click("Replace a controller relay")

    for text in [lock, disconnect] { tab.click("Add {text}") }
    tab.click("Check my order")
    expect tab.is_visible("Not safe yet")
    expect tab.texts(css(".faults p")) == [
      "{disconnect} must come before {lock}",
      "A lock only protects you once the switch is off.",
      "Something missing has to come before {disconnect}",
      "Cutting the power to an occupied car traps its passengers.",
      "10 steps are missing",
      "The job needs more of the steps that were left in the list.",
    ]

    tab.click("Start over")
    for text in passing_steps { tab.click("Add {text}") }
    tab.click("Check my order")
    expect tab.is_visible("That's a safe order")

    desk.click("Results")
    expect desk.is_visible("1 of 1") and desk.is_visible("Passed on attempt 2")
    expect desk.count(css("[aria-label^=Requirements] li")) == 2
  })
}
