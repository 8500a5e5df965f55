// What a player can do before the deal.
import browser { window }
import icons { Icon }
import router
import widgets/dialog
import widgets/toasts
import ../../share/terms { min_players }
import ../../src/board { Board }
import ../../src/deal
import ../../src/invitations
import ../../src/lobby
import ./ballot_secrecy { TwoVotersWarning }

pub view LobbyPanel(board: Board) {
  <header class="row">
    <hgroup>
      <h1>{board.title}</h1>
      <p>"A turn waits {board.pace.patience_in_words} for anyone who's slow."</p>
    </hgroup>
    <div class="row end">
      if board.is_host {
        <a class="button ghost" href="/games/{board.id}/tray">
          <Icon name={icons.pencil}/>"Change the tray"
        </a>
        <button class="ghost" on.click={await delete(board.id)}>
          <Icon name={icons.trash}/>"Delete"
        </button>
      } else {
        <button class="ghost" on.click={await leave(board.id)}>"Leave"</button>
      }
    </div>
  </header>
  <div class="card row">
    <div>
      <small class="muted">"Friends join with this code"</small>
      <p class="code">{board.code}</p>
    </div>
    <button on.click={await copy_link(board.code)}><Icon name={icons.link}/>"Copy the link"</button>
    <DealButton board={board}/>
  </div>
  if board.seats.size == 3 { <TwoVotersWarning/> }
}

view DealButton(board: Board) {
  live missing = min_players - board.seats.size

  <div class="deal end">
    if board.is_host {
      <button class="primary" disabled={@missing > 0} on.click={await Server.deal.start(board.id)}>
        "Deal the beads"
      </button>
    }
    if @missing > 0 {
      <small class="muted">
        "Waiting for {@missing.with_noun("more player", "more players")}."
      </small>
    } else if not board.is_host {
      <small class="muted">"Waiting for {board.host_name} to deal."</small>
    }
  </div>
}

fn copy_link(code: Str) {
  link = "{window.origin}/join/{code}"
  if await Clipboard.write(link) {
    toasts.show("The link is copied. Send it to your friends.", kind: :success)
  } else {
    toasts.show("Send your friends this link: {link}", duration: 0s)
  }
}

fn delete(id: Text) {
  if await dialog.confirm("Delete this game?", accept: "Delete the game", is_destructive: true) {
    await Server.lobby.delete(id)
    router.replace("/")
  }
}

fn leave(id: Text) {
  await Server.invitations.leave(id)
  router.replace("/")
}
