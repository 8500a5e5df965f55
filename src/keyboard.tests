// What keys do on a bead, and what only the buttons may do.
import test_tabs
import server/scenarios
import ../share/terms
import ./rigging {
  FakeRigging, Rigging, banana, candle, dealt_in_order, play_with_loaded_dice, ready_to_name,
  teapot, won_by_ann,
}

with scenarios, test_tabs, Rigging = FakeRigging {}

test "Enter ticks and unticks a bead, and doesn't hand in the last ballot" {
  play_with_loaded_dice(() => {
    party = dealt_in_order()
    _ = party.write()
    party.vote("Bo", terms.all_beads)
    party.vote("Cy", [teapot])
    tab = party.tab("Di")
    tab.press_in("banana", "enter")
    expect party.tray().size == 20
    expect party.seated().all(name => not party.board(name).seats[3].has_voted)
    expect tab.is_visible("1 of 20 ticked")
    tab.press("enter")
    expect tab.is_visible("0 of 20 ticked")

    tab.press("space")
    tab.press_in("Hand in my ballot", "enter")
    expect party.tray() == [teapot, banana]
  })
}

test "Enter picks a bead, and doesn't make the guess" {
  play_with_loaded_dice(() => {
    party = won_by_ann()
    tab = party.tab("Bo")
    for _ in 0..2 {
      tab.press_in("candle", "enter")
      expect party.board("Bo").seats[1].guess is none and tab.is_checked("candle")
    }

    tab.press_in("Confirm my guess", "enter")
    expect party.board("Bo").seats[1].guess?.bead == candle
  })
}

test "Enter picks a bead, and doesn't ask whether to name it" {
  play_with_loaded_dice(() => {
    party = ready_to_name()
    tab = party.tab("Ann")
    tab.click("Name a bead")
    tab.type("Whose is it?", "Bo's")
    for _ in 0..2 {
      tab.press_in("sock", "enter")
      expect not tab.is_visible("Name “sock” as Bo's?") and tab.is_checked("sock")
    }

    tab.press_in("Name this bead…", "enter")
    expect tab.is_visible("Name “sock” as Bo's?")
  })
}
