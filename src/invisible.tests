import test_tabs { css }
import server/scenarios
import ../share/terms { Label, Setup }
import ./account { signed_up }
import ./lobby
import ./main { play }
import ./party { dealt, things, usual_setup }

with scenarios

// The usual tray, with these labels first.
fn tray_with(labels: [Label]) -> Setup {
  Setup { ..usual_setup(), labels: labels + things[labels.size..] }
}

test "a label or a game's name that draws nothing is refused at its field" with test_tabs {
  (field, place, message) = each(
    ("Bead 7", ".labels > :nth-child(7)", "Label this bead, in up to 24 characters."),
    ("Name of the game", ".columns", "Name the game, in up to 40 characters."),
  )
  text = each("\u{3164}", "\u{2800}")
  play(() => {
    tab = signed_up("Ann").open_tab("/new")
    tab.type(field, text)
    tab.click("Set out the tray")
    expect tab.texts(css("{place} .field-error")) == [message]
  })
}

test "a sieve that draws nothing is refused, and it's still the writer's turn" with test_tabs {
  play(() => {
    party = dealt(["Ann", "Bo", "Cy"])
    writer = copy party.seated()[0]
    tab = party.tab(writer)
    tab.type("Your sieve", "\u{ad}")
    tab.click("Send it round")
    expect tab.texts(css(".field-error")) == ["Write a sieve, in up to 100 characters."]
    expect party.board("Ann").phase is :writing(seat) and seat.name == writer
  })
}

test "a zero-width space doesn't make a second egg" {
  play(() => {
    expect signed_up("Ann").send(Server.lobby.host(tray_with(["egg\u{200b}"]))) fails e
      and e.message.contains("Another bead has this label.")
  })
}

test "emoji that have invisible parts are saved whole" {
  play(() => {
    (ann, setup) = (signed_up("Ann"), tray_with(["❤️", "⭐️", "👨‍👩‍👧"]))
    expect ann.send(Server.lobby.setup(ann.send(Server.lobby.host(setup)))) == setup
  })
}
