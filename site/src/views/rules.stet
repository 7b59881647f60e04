// How to play.
import ./keys { KeyGuide }

pub view Rules() {
  <section class="rules">
    <h2>"How it works"</h2>
    <ul>
      <li>
        "Each patch holds " <b>"0 to 4 sunbathers"</b> ", the same every day. They buy from the "
        "nearer cart, measured straight from the patch's dot. If it's a tie, each cart gets half."
      </li>
      <li>
        "Rosa and Milo take turns to roll one stop or stay put, whichever sells the most. "
        "They only move if it's " <b>"strictly better"</b> ". If they share a stop, they split "
        "the whole beach."
      </li>
      <li>
        "So every choice weighs two areas. " <b class="orange">"Orange"</b> " is the trade that it "
        "won or kept, and " <b class="blue">"blue"</b> " is what it gave up for that."
      </li>
      <li>
        "A " <b>"½"</b> " on a patch means that only half of its sunbathers count in that area. "
        "It's no part of your mark."
      </li>
      <li>
        "The " <b>"pale cart"</b> " is at the stop that the seller passed over. The "
        <b>"solid line"</b> " divides the two carts' customers, and the " <b>"dashed line"</b>
        " is where they'd divide from the pale cart. Orange has a solid border, and blue a dashed one."
      </li>
      <li>
        "The carts may be moved overnight, and where they start says nothing about the crowd."
      </li>
      <li>
        "Only one crowd fits the log, and you never have to guess. Mark what a patch holds "
        <b>"at least"</b> " or " <b>"at most"</b> ", and one comparison will lead to the next."
      </li>
      <li>
        "A letter has the color of the cart that its patch buys from. A turn gets a ✓ once your "
        "marks are sure to explain it, and a ✗ if they can't."
      </li>
      <li>
        "The "
        <b>"list"</b>
        " has every comparison that weighs the picked patch. Pick one to see it "
        "on the beach."
      </li>
      <li>
        "A "
        <b>"lead"</b>
        " is a comparison with no ✗ that, by itself, rules out the lowest or highest "
        "number that your marks allow for some patch. “Show leads” gives each a magnifying glass. "
        "Ask for a hint while one with a glass is outlined, and it helps with that comparison, "
        "unless there's a wrong mark to point out first."
      </li>
    </ul>
    <details>
      <summary>"Keyboard"</summary>
      <KeyGuide/>
    </details>
  </section>
}
