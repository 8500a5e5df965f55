// What keys do on a bead, and what only the buttons may do.
import random
import test_tabs { BrowserTab, css }
import server/scenarios { wait }
import ../share/terms { Bead }
import ./party { things }
import ./rigging {
  FakeRigging, Rigging, banana, candle, dealt_in_order, play_with_loaded_dice, ready_to_name,
  teapot, won_by_ann,
}

with scenarios, test_tabs, Rigging = FakeRigging {}

test "Enter ticks and unticks a bead, and doesn't hand in the last ballot" {
  play_with_loaded_dice(() => {
    party = dealt_in_order()
    _ = party.write()
    party.vote("Bo", terms.all_beads)
    party.vote("Cy", [teapot])
    tab = party.tab("Di")
    tab.press_in("banana", "enter")
    expect party.tray().size == 20
    expect party.seated().all(name => not party.board(name).seats[3].has_voted)
    expect tab.is_visible("1 of 20 ticked")
    tab.press("enter")
    expect tab.is_visible("0 of 20 ticked")

    tab.press("space")
    tab.press_in("Hand in my ballot", "enter")
    expect party.tray() == [teapot, banana]
  })
}

test "Enter picks a bead, and doesn't make the guess" {
  play_with_loaded_dice(() => {
    party = won_by_ann()
    tab = party.tab("Bo")
    for _ in 0..2 {
      tab.press_in("candle", "enter")
      expect party.board("Bo").seats[1].guess is none and tab.is_checked("candle")
    }

    tab.press_in("Confirm my guess", "enter")
    expect party.board("Bo").seats[1].guess?.bead == candle
  })
}

test "Enter picks a bead, and doesn't ask whether to name it" {
  play_with_loaded_dice(() => {
    party = ready_to_name()
    tab = party.tab("Ann")
    tab.click("Name a bead")
    tab.type("Whose is it?", "Bo's")
    for _ in 0..2 {
      tab.press_in("sock", "enter")
      expect not tab.is_visible("Name “sock” as Bo's?") and tab.is_checked("sock")
    }

    tab.press_in("Name this bead…", "enter")
    expect tab.is_visible("Name “sock” as Bo's?")
  })
}

type Purpose = ballot | guess | naming

type Act = click | tap | press(key: Text) | hold(key: Text)

// Each of these does to a bead what Space does.
const choosing: List<Act> = [
  :press("space"), :press("enter"), :press("shift+enter"), :press("ctrl+enter"), :hold("space"),
  :hold("enter"), :click, :tap,
]

const idle: List<Act> = [:press("escape"), :press("tab"), :press("backspace"), :press("ctrl+m")]

fn act_on(tab: BrowserTab, label: Str, act: Act) {
  match act {
    :click => tab.click(label)
    :tap => tab.tap(label)
    :press(key) => tab.press_in(label, key)
    :hold(key) => {
      tab.focus(label)
      tab.key_down(key)
      for _ in 0..3 { tab.key_repeat(key) }
      tab.key_up(key)
    }
  }
}

test "whatever is done on the beads, it only ticks or picks them, and just those are marked" {
  set_time_limit(2m)
  (purpose, seed) = (each(Purpose.all), each(0..3))
  play_with_loaded_dice(() => {
    (party, name) = match purpose {
      :ballot => (dealt_in_order(), "Di")
      :guess => (won_by_ann(), "Bo")
      :naming => (ready_to_name(), "Ann")
    }

    if purpose is :ballot { _ = party.write() }
    (tab, before) = (party.tab(name), party.board(name))
    if purpose is :naming {
      tab.click("Name a bead")
      tab.type("Whose is it?", "Bo's")
    }

    // With only three beads, an act often meets one that's already chosen.
    var dice = random.new(seed), acts = choosing + choosing + idle, chosen = List<Bead>()
    dice.shuffle(edit acts)
    for act in acts {
      bead = party.tray()[dice.below(3)]
      act_on(tab, things[bead], act)
      wait(1s)
      expect party.board(name) == before and not tab.is_visible("Name it")

      if choosing.has(act) {
        others = chosen.filter(other => other != bead and purpose is :ballot)
        chosen = if purpose is :ballot and chosen.has(bead) { others } else { others + [bead] }
      }

      expect tab.texts(css(".choice:has(:checked) .tag"))
        == chosen.sorted().map(held => Text(things[held]))

      // A mark that's only transparent is still drawn, in any colors that a device forces on it.
      expect tab.texts(css(".tick svg")).size == chosen.size
      expect tab.texts(css(":checked ~ .tick svg")).size == chosen.size
    }
  })
}
