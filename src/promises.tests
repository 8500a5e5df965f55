// What players are told about the secrecy of their ballots.
import test_tabs { BrowserTab, open_tab }
import server/scenarios { becomes_true }
import ./account { signed_up }
import ./deal
import ./invitations
import ./main { play }
import ./party { dealt, friends, gather }
import ../share/terms

with scenarios, test_tabs

fn is_warned(tab: BrowserTab) -> Bool {
  tab.is_visible("With only two voting, the other voter may work out your ballot from what falls.")
}

test "a voter whose whole ballot ends up in the tray was warned, and was promised no more" {
  play(() => {
    party = dealt(["Ann", "Bo", "Cy"])
    voters = party.write()
    tab = party.tab(voters[0])
    expect not tab.screen().contains("Nobody will see your ballot") and is_warned(tab)
    for label in ["teapot", "banana"] { tab.click(label) }
    tab.click("Hand in my ballot")
    party.vote(voters[1], [])
    expect party.tray() == [0, 2]
  })
}

test "every ballot has the warning just when at most two of its turn's voters aren't away" {
  set_time_limit(2m)
  players = friends[..each(3, 4, 5, 12)]
  present = each(1..=min(3, players.size - 1))
  play(() => {
    party = dealt(players)
    order = party.seated()
    party.play_without(order[present + 1..])
    for _ in 0..2 {
      voters = party.write()
      tabs = [voters[0], voters[1], voters[voters.size - 1]].map(voter => party.tab(voter))
      expect tabs.all(tab => is_warned(tab) == (present <= 2))
      for tab in tabs { tab.close() }

      // A lone voter's ballot waits for a second, whose voter is then no longer away.
      if present == 1 { return }
      for voter in voters[..present] { party.vote(voter, terms.all_beads) }
    }
  })
}

test "the warning follows who is away, and not who has voted" {
  play(() => {
    party = dealt(["Ann", "Bo", "Cy", "Di"])
    gone = copy party.seated()[3]
    party.play_without([copy gone])
    voters = party.write()
    tab = party.tab(voters[0])
    expect is_warned(tab)
    party.come_back(gone)
    expect becomes_true(2s, () => not is_warned(tab))
    for voter in voters[1..] { party.vote(voter, terms.all_beads) }
    tab.reload()
    expect tab.is_visible("None of these fit") and not is_warned(tab)
  })
}

test "a lobby has the warning while it has exactly three players" {
  play(() => {
    party = gather(["Ann", "Bo"])
    tabs = [party.tab("Ann"), party.tab("Bo")]
    joining = Server.invitations.join(party.board("Ann").code)
    expect not tabs.any(tab => is_warned(tab))
    _ = signed_up("Cy").send(joining)
    expect becomes_true(2s, () => tabs.all(tab => is_warned(tab)))
    _ = signed_up("Di").send(joining)
    expect becomes_true(2s, () => not tabs.any(tab => is_warned(tab)))
  })
}

// Returns the lines that speak of a ballot as hidden, and don't say what can give it away.
fn empty_promises(text: Str) -> List<Text> {
  text.lines().map(line => line.lower_ascii()).filter(line => {
    line.contains("ballot")
      and ["secret", "nobody", "never", "hidden", "private"].any(word => line.contains(word))
      and not line.contains("ballots are never shown, but what falls can give ticks away")
  })
}

test "wherever ballots are called secret, it says that what falls can give ticks away" {
  set_time_limit(2m)
  play(() => {
    party = gather(["Ann", "Bo"])
    ann = party.client("Ann")
    expect ann.send(Server.deal.start(party.id)) fails e and empty_promises(e.message) == []
    playing = dealt(["Cy", "Di", "Ed", "Flo"])
    voter = playing.tab(playing.write()[0])
    for tab in [open_tab("/", browser: "visitor"), ann.open_tab("/"), party.tab("Ann"), voter] {
      expect empty_promises(tab.screen()) == []
      expect tab.screen().contains("Ballots are never shown, but what falls can give ticks away.")
    }
  })
}
