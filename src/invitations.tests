import calls
import tasks
import test_tabs { css, open_tab }
import server/scenarios { becomes_true }
import ./account { sign_up_by_form, signed_up }
import ./main { play }
import ./party { gather, usual_setup }
import ./lobby

with scenarios

test "joining twice takes one seat, however the code is typed" {
  play(() => {
    party = gather(["Ann"])
    (bo, code) = (signed_up("Bo"), party.board("Ann").code)
    expect bo.send(Server.invitations.join(code)) == party.id
    expect bo.send(Server.invitations.join(code.lower_ascii().replace("-", " "))) == party.id
    expect party.seated() == ["Ann", "Bo"]
  })
}

test "a wrong code opens nothing" {
  play(() => {
    party = gather(["Ann"])
    wrong = each("", "BBBB-BBBB", party.id, "https://example.com/join/BBBB-BBBB")
    expect signed_up("Mal").send(Server.invitations.join(wrong)) fails e
      and e.message.contains("No game has that code.")
  })
}

test "of four friends who race for the last two seats, exactly two get in" {
  play(() => {
    party = gather(List.filled_by(10, i => "Player {i}"))
    code = party.board("Player 0").code
    late = ["Bo", "Cy", "Di", "Ed"].map(name => signed_up(name))
    replies = tasks.map_index(late.size, i => late[i].post_call(Server.invitations.join(code)))
    expect replies.count(reply => reply.status() == 200) == 2
    expect replies.count(reply => reply.contains("This game is full.")) == 2
    expect party.seated().size == 12
  })
}

test "someone who is removed can't see the game, or get back in with the old code" {
  play(() => {
    party = gather(["Ann", "Bo"])
    board = party.board("Bo")
    party.client("Ann").send(Server.invitations.remove(party.id, board.seats[1].id))
    expect party.board("Bo") fails e and e.kind is :not_found
    expect party.client("Bo").send(Server.invitations.join(board.code)) fails e
      and e.kind is :not_found
  })
}

test "only the host removes players, changes the tray or deletes the game" {
  play(() => {
    party = gather(["Ann", "Bo", "Cy"])
    (bo, cy_id) = (party.client("Bo"), copy party.board("Bo").seats[2].id)
    change = calls.Edit.of(usual_setup(), usual_setup())
    expect bo.send(Server.invitations.remove(party.id, cy_id)) fails e and e.kind is :forbidden
    expect bo.send(Server.lobby.change_setup(party.id, change)) fails e and e.kind is :forbidden
    expect bo.send(Server.lobby.delete(party.id)) fails e and e.kind is :forbidden
  })
}

test "a friend can leave, but the host can't" {
  play(() => {
    party = gather(["Ann", "Bo", "Cy"])
    (ann, ann_id) = (party.client("Ann"), copy party.board("Ann").seats[0].id)
    party.client("Bo").send(Server.invitations.leave(party.id))
    expect ann.send(Server.invitations.leave(party.id)) fails e and e.kind is :invalid
    expect ann.send(Server.invitations.remove(party.id, ann_id)) fails e and e.kind is :invalid
    expect party.seated() == ["Ann", "Cy"]
  })
}

// ## Through the page

test "a newcomer follows the host's link, signs up and takes a seat" with test_tabs {
  play(() => {
    party = gather(["Ann", "Bo"])
    (ann, path) = (party.tab("Ann"), "/join/{party.board("Ann").code}")
    ann.click("Copy the link")
    expect (ann.copied() else "").ends_with(path)

    cy = open_tab(path)
    expect cy.has_text(css("main"), "You've been invited to a game.")
    sign_up_by_form(cy, "Cy")
    expect cy.is_visible("Ann invites you to") and cy.is_visible("At the table: Ann and Bo.")
    cy.click("Take a seat")
    expect cy.address() == "/games/{party.id}"
    expect becomes_true(2s, () => ann.texts(css(".seats .name")) == ["Ann", "Bo", "Cy"])
  })
}

test "the link leads a player back to their seat, and turns a latecomer away" with test_tabs {
  play(() => {
    party = gather(["Ann", "Bo", "Cy", "Di"])
    path = "/join/{party.board("Ann").code}"
    (bo, ed) = (party.client("Bo").open_tab(path), signed_up("Ed").open_tab(path))
    expect bo.is_visible("Go to your seat") and not bo.is_visible("Take a seat")
    expect ed.is_visible("Take a seat") and not ed.is_visible("Go to your seat")

    party.deal()
    for tab in [bo, ed] { tab.reload() }
    bo.click("Go to your seat")
    expect bo.address() == "/games/{party.id}"
    expect ed.is_visible("This game has begun without you. Ask for a seat in the next one.")
    expect not ed.is_visible("Take a seat")

    ed.visit("/games/{party.id}")
    expect ed.is_visible("You aren't in this game, or it has been deleted.")
    expect ed.is_visible("To join a friend's game, you need its invitation link or its code.")
  })
}

test "a friend types the code, is told of a slip, and can leave again" with test_tabs {
  play(() => {
    party = gather(["Ann"])
    bo = signed_up("Bo").open_tab("/")
    bo.type("Game code", "BBBB")
    bo.click("Join")
    expect bo.is_visible("No game has that code. Ask the host for the latest one.")
    bo.type("Game code", party.tab("Ann").texts(css(".code"))[0].lower_ascii())
    bo.click("Join")
    expect bo.is_visible("Friday night") and not bo.is_visible("Change the tray")
    bo.click("Leave")
    expect bo.address() == "/" and party.seated() == ["Ann"]
  })
}

test "a friend pastes the link into the code box, with a space after it, and is seated"
    with test_tabs {
  play(() => {
    party = gather(["Ann", "Di"])
    (di, ed) = (party.tab("Di"), signed_up("Ed").open_tab("/"))
    di.click("Copy the link")
    ed.type("Game code", "{di.copied() else ""} ")
    ed.click("Join")
    expect ed.address() == "/games/{party.id}" and party.seated() == ["Ann", "Di", "Ed"]
  })
}

test "a player who is removed is told so" with test_tabs {
  play(() => {
    party = gather(["Ann", "Bo"])
    (ann, bo) = (party.tab("Ann"), party.tab("Bo"))
    ann.click("Remove Bo")
    ann.click("Remove")
    expect becomes_true(5s, () => bo.is_visible("You aren't in this game, or it has been deleted."))
  })
}
