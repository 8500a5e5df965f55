// The rules, for someone who has never played.
import ./ballot_secrecy

pub view HowToPlay() {
  <ol class="steps">
    <li>
      <strong>"Get a secret bead."</strong>
      "The tray holds twenty ordinary things, and one of them is yours."
    </li>
    <li>
      <strong>"Take turns to write a sieve."</strong>
      "That's a test, such as “things you could take on a train”."
    </li>
    <li>
      <strong>"Everyone else ticks what fits."</strong>
      "Bend your judgment if you must. {ballot_secrecy.promise} A bead stays if at least half the voters tick it, and the rest fall. If all would fall, none do."
    </li>
    <li>
      <strong>"Or name a rival's bead."</strong>
      "After three shakes, you can say whose a bead is in place of writing a sieve. That bead falls. If you're right, you go again. If you're wrong, yours falls too."
    </li>
    <li>
      <strong>"Stay in the tray."</strong>
      "When a bead falls, everyone sees whose it was. The last owner with one left wins. The others can then each guess which it is, until the winner shows it."
    </li>
  </ol>
}
