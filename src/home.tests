import test_tabs { css, open_tab }
import server/scenarios { becomes_true }
import ./account { sign_up_by_form }
import ./main { play }
import ./party { Party, dealt, gather, things, usual_setup }
import ./ending
import ./deal
import ./lobby

with scenarios, test_tabs

// Gathers these players of a game that's over for the next one, and deals.
fn rematch(party: Party, names: [Text]) -> Party {
  ids = names.map(name => party.client(name).send(Server.ending.play_again(party.id, things)))
  party.client(names[0]).send(Server.deal.start(ids[0]))
  Party { id: ids[0], clients: party.clients.filter((name, _) => names.has(name)) }
}

test "a newcomer has no games, and a sign-out clears every tab" {
  play(() => {
    _ = gather(["Bo"])
    tab = open_tab("/")
    sign_up_by_form(tab, "Ann")
    expect tab.count(css(".game")) == 0 and tab.is_visible("How to play")
    open_tab("/account").click("Sign out")
    expect tab.is_visible("Sign in") and not tab.is_visible("Your games")
  })
}

test "a game's card says whose move it is, and how many beads are left" {
  play(() => {
    party = dealt(["Ann", "Bo", "Cy"])
    order = party.seated()
    (first, second) = (party.client(order[0]).open_tab("/"), party.client(order[1]).open_tab("/"))
    status = css(".game .badge")
    expect first.texts(status) == ["Your turn to write"]
    expect second.texts(status) == ["Waiting for {order[0]}"]

    _ = party.write()
    expect becomes_true(2s, () => second.texts(status) == ["Your turn to vote"])
    party.vote(order[1], party.all_but([order[2]]))
    expect becomes_true(2s, () => second.texts(status) == ["Waiting for {order[2]}"])
    party.vote(order[2], [])
    expect becomes_true(2s, () => second.texts(status) == ["Your turn to write"])
    expect second.has_text(css(".game"), "19 beads in the tray")
      and second.count(css(".glass")) == 19
  })
}

test "a game that's waiting for you comes before a newer one that isn't" {
  play(() => {
    party = dealt(["Ann", "Bo", "Cy"])
    writer = party.client(party.seated()[0])
    _ = writer.send(Server.lobby.host(usual_setup()))
    expect writer.open_tab("/").texts(css(".game .badge"))
      == ["Your turn to write", "Gathering players"]
  })
}

test "the scores count shared wins, but not games that were called off or that you weren't in" {
  play(() => {
    first = dealt(["Ann", "Bo", "Cy", "Di"])
    first.sieve_out(["Ann", "Cy", "Di"])
    second = rematch(first, ["Ann", "Bo", "Cy"])
    second.sieve_out(["Ann"])
    second.sieve_out(["Bo", "Cy"])
    third = rematch(second, ["Ann", "Bo", "Cy"])
    third.call_off()

    ann = first.client("Ann").open_tab("/")
    expect ann.texts(css("td")).join(" ") == "Bo 2 2 Cy 2 1 Di 1 0 Ann 2 0"
    results = ann.texts(css(".finished .badge"))
    expect results.size == 3 and results[0] == "Called off" and results[2] == "Bo won"
    expect first.client("Di").open_tab("/").texts(css("td")).join(" ")
      == "Bo 1 1 Ann 1 0 Cy 1 0 Di 1 0"
  })
}

test "finished games beyond the latest five are a press away" {
  play(() => {
    var party = dealt(["Ann", "Bo", "Cy"])
    for _ in 0..6 {
      party.call_off()
      party = rematch(party, ["Ann", "Bo", "Cy"])
    }

    tab = party.client("Ann").open_tab("/")
    expect tab.count(css(".finished > li")) == 5 and tab.is_visible("Nobody has won yet.")
    tab.click("Show older games")
    expect tab.count(css(".finished > li")) == 6 and not tab.is_visible("Show older games")
  })
}
