// What players are told about the secrecy of their ballots.
import test_tabs { BrowserTab }
import server/scenarios
import ./main { play }
import ./party { dealt }

with scenarios, test_tabs

fn is_warned(tab: BrowserTab) -> Bool {
  tab.is_visible("With only two voting, the other voter may work out your ballot from what falls.")
}

test "a voter whose whole ballot ends up in the tray was warned, and was promised no more" {
  play(() => {
    party = dealt(["Ann", "Bo", "Cy"])
    voters = party.write()
    tab = party.tab(voters[0])
    expect not tab.screen().contains("Nobody will see your ballot") and is_warned(tab)
    for label in ["teapot", "banana"] { tab.click(label) }
    tab.click("Hand in my ballot")
    party.vote(voters[1], [])
    expect party.tray() == [0, 2]
  })
}
