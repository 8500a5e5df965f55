// When a theme may replace the labels in a host's tray.
import random
import test_tabs { BrowserTab, css }
import server/scenarios
import ./account { signed_up }
import ./lobby { labels_shown, setup_shown }
import ./main { play }
import ./party { gather }

with scenarios, test_tabs

const question = "Replace all twenty labels?"
const agree = "Replace them"
const decline = "Keep my labels"

const kitchen: List<Text> = [
  "teapot", "spoon", "knife", "frying pan", "salt", "egg", "bread", "cheese", "milk", "banana",
  "apple", "lemon", "carrot", "potato", "onion", "honey", "coffee", "ice cube", "cookie",
  "chocolate", "pizza", "popcorn", "chopsticks", "tin of soup", "watermelon",
]

fn is_kitchen(tab: BrowserTab) -> Bool {
  Set.of(labels_shown(tab).filter(label => kitchen.has(label))).size == 20
}

// Presses a theme, and returns whether it asked. If it didn't, it has to have filled the tray.
fn asks(tab: BrowserTab, theme: Str) -> Bool {
  before = labels_shown(tab)
  tab.click(theme)
  is_asking = tab.is_visible(question)
  if not is_asking { expect labels_shown(tab) != before }
  is_asking
}

test "a theme asks before it replaces a typed label, and not before it replaces a scoop" {
  play(() => {
    tab = signed_up("Ann").open_tab("/new")
    tab.type("Name of the game", "Sunday")
    expect not asks(tab, "Kitchen") and is_kitchen(tab)
    expect not asks(tab, "Outdoors")

    tab.type("Bead 1", "gran's teapot")
    typed = labels_shown(tab)
    expect asks(tab, "Kitchen")
    tab.click(decline)
    expect labels_shown(tab) == typed
    expect asks(tab, "Kitchen")
    tab.click(agree)
    expect is_kitchen(tab) and tab.value("Name of the game") == "Sunday"
    expect not asks(tab, "Hobbies")
  })
}

test "a theme asks before it replaces a saved tray" {
  play(() => {
    tab = signed_up("Ann").open_tab("/new")
    tab.type("Bead 1", "gran's teapot")
    for target in ["Set out the tray", "Change the tray"] { tab.click(target) }
    expect asks(tab, "Kitchen")
    tab.click(decline)
    expect tab.value("Bead 1") == "gran's teapot"
  })
}

test "a theme asks before it replaces a restored draft" {
  play(() => {
    tab = signed_up("Ann").open_tab("/new")
    tab.type("Bead 1", "gran's teapot")
    tab.reload()
    if tab.is_visible("Continue here") { tab.click("Continue here") }
    expect asks(tab, "Kitchen")
    tab.click(decline)
    expect tab.value("Bead 1") == "gran's teapot"
  })
}

type Answer = yes | no | escape

type Step =
  | type_over(text: Text)
  | add_space
  | type_back
  | rename
  | reload
  | look_away
  | theme(Answer)

// What's typed needn't be a label that could be saved.
const steps: List<Step> = [
  :type_over("gran's teapot"),
  :type_over(""),
  :type_over("a label that's much too long to save"),
  :add_space,
  :type_back,
  :type_back,
  :rename,
  :reload,
  :look_away,
]

test "whatever a host has done, a theme asks unless the labels are as the last scoop left them" {
  set_time_limit(2m)
  (is_new, seed) = (each(true, false), each(0..6))
  play(() => {
    party = gather(["Ann"])
    tab = party.client("Ann").open_tab(if is_new { "/new" } else { "/games/{party.id}/tray" })
    var dice = random.new(seed), scoop = if is_new { some(labels_shown(tab)) } else { none }
    for _ in 0..30 {
      step: Step = if dice.chance(0.5) {
        :theme(Answer.all[dice.below(3)])
      } else {
        steps[dice.below(steps.size)]
      }

      (bead, before) = ([0, 19][dice.below(2)], setup_shown(tab))
      field = "Bead {bead + 1}"
      match step {
        :type_over(text) => tab.type(field, text)
        :add_space => tab.type(field, "{tab.value(field)} ")
        :type_back => if scoop is some(scooped) { tab.type(field, scooped[bead]) }
        :rename => tab.type("Name of the game", "Game {dice.below(100)}")
        :reload | :look_away => {
          if step is :reload {
            tab.reload()
          } else {
            tab.click("Your account")
            tab.back()
          }

          // A fresh handful is a scoop, and a draft that takes its place isn't.
          scoop = if is_new and labels_shown(tab) != before.labels {
            some(labels_shown(tab))
          } else {
            none
          }

          if tab.count("Continue here") == 1 { tab.click("Continue here") }
        }
        :theme(answer) => {
          must_ask = some(labels_shown(tab)) != scoop
          expect asks(tab, "Kitchen") == must_ask
          if must_ask {
            expect setup_shown(tab) == before
            match answer {
              :yes => tab.click(agree)
              :no => tab.click(decline)
              :escape => tab.press("escape")
            }
          }

          if must_ask and answer is not :yes {
            expect setup_shown(tab) == before
          } else {
            after = setup_shown(tab)
            expect is_kitchen(tab) and after.title == before.title and after.pace == before.pace
            scoop = labels_shown(tab)
          }
        }
      }
    }
  })
}
