// When a theme may replace the labels in a host's tray.
import test_tabs { BrowserTab }
import server/scenarios
import ./account { signed_up }
import ./main { play }

with scenarios, test_tabs

const question = "Replace all twenty labels?"
const agree = "Replace them"
const decline = "Keep my labels"

const kitchen: List<Text> = [
  "teapot", "spoon", "knife", "frying pan", "salt", "egg", "bread", "cheese", "milk", "banana",
  "apple", "lemon", "carrot", "potato", "onion", "honey", "coffee", "ice cube", "cookie",
  "chocolate", "pizza", "popcorn", "chopsticks", "tin of soup", "watermelon",
]

fn labels(tab: BrowserTab) -> List<Text> { List.filled_by(20, i => tab.value("Bead {i + 1}")) }

fn is_kitchen(tab: BrowserTab) -> Bool {
  Set.of(labels(tab).filter(label => kitchen.has(label))).size == 20
}

// Presses a theme, and returns whether it asked. If it didn't, it has to have filled the tray.
fn asks(tab: BrowserTab, theme: Str) -> Bool {
  before = labels(tab)
  tab.click(theme)
  is_asking = tab.is_visible(question)
  if not is_asking { expect labels(tab) != before }
  is_asking
}

test "a theme asks before it replaces a typed label, and not before it replaces a scoop" {
  play(() => {
    tab = signed_up("Ann").open_tab("/new")
    tab.type("Name of the game", "Sunday")
    expect not asks(tab, "Kitchen") and is_kitchen(tab)
    expect not asks(tab, "Outdoors")

    tab.type("Bead 1", "gran's teapot")
    typed = labels(tab)
    expect asks(tab, "Kitchen")
    tab.click(decline)
    expect labels(tab) == typed
    expect asks(tab, "Kitchen")
    tab.click(agree)
    expect is_kitchen(tab) and tab.value("Name of the game") == "Sunday"
    expect not asks(tab, "Hobbies")
  })
}

test "a theme asks before it replaces a saved tray" {
  play(() => {
    tab = signed_up("Ann").open_tab("/new")
    tab.type("Bead 1", "gran's teapot")
    for target in ["Set out the tray", "Change the tray"] { tab.click(target) }
    expect asks(tab, "Kitchen")
    tab.click(decline)
    expect tab.value("Bead 1") == "gran's teapot"
  })
}

test "a theme asks before it replaces a restored draft" {
  play(() => {
    tab = signed_up("Ann").open_tab("/new")
    tab.type("Bead 1", "gran's teapot")
    tab.reload()
    if tab.is_visible("Continue here") { tab.click("Continue here") }
    expect asks(tab, "Kitchen")
    tab.click(decline)
    expect tab.value("Bead 1") == "gran's teapot"
  })
}
