// What players are told about who can learn their ticks.

pub const promise = "Ballots are never shown, but what falls can give ticks away."

// With two ballots, a voter who ticks nothing reads the other's in the tray.
pub view TwoVotersWarning() {
  <div class="alert warning" role="status">
    "With only two voting, the other voter may work out your ballot from what falls."
  </div>
}
