// The rules, as the players are told them.
import widgets/dialog
import ./keys { letter }
import ./rules/applause { points_for_a_flourish }
import ./rules/petal { points_for_a_loop }
import ./rules/phrase { fewest_steps, most_repeats, most_steps, quick_gap }
import ./rules/show { Key, dances_in_a_show }
import ./rules/timing { allowance, reach }

pub view Help(on.close) {
  <dialog.Dialog class="help" aria-label="The rules" on.close={on.close()}>
    <h2 tabindex="-1" autofocus>"The guitar follows the dancer"</h2>
    <ol>
      <li>
        <b>"Invent. "</b>
        "The dancer stamps {fewest_steps} to {most_steps} steps with heel " <Keys which={:first}/>
        " and toe " <Keys which={:second}/> ", then stands still. The phrase is clapped back once."
      </li>
      <li>
        <b>"Chase. "</b>
        "Now it repeats, faster each time. The dancer stamps as the spark meets each bead, and the "
        "guitarist strums with each stamp, on either key. Both may be {allowance} ms early or late."
      </li>
      <li>
        <b>"Sew. "</b>
        "A stamp that's met is a tight stitch: 1 point to the guitarist, for as many as the phrase "
        "has steps. One that's missed is a loop: {points_for_a_loop} points to the dancer, if that "
        "whole repeat kept to the phrase. "
        "Each strum too many is a snag, and costs the petal a point."
      </li>
      <li>
        <b>"Tease. "</b>
        "The dancer can raise an arm " <Keys which={:arm}/> ", finish the phrase and stop dead. "
        "One strum into that silence unravels the guitarist's last petal, unless a step was "
        "wrong or over {reach} ms out. "
        "At petal {most_repeats} the arm goes up by itself. "
        "When the sign says “Once more”, one whole repeat is still to come before the stop."
      </li>
      <li>
        <b>"Dare. "</b>
        "Each repeat that keeps to the phrase earns applause: 1 a step, and 1 more for each quick "
        "step, which is due at most {quick_gap} ms after the one before and has a star on its bead. "
        "A repeat that's finished with a step over {allowance} ms out earns none, and one that isn't "
        "finished loses it all. The dancer has to stop to collect: a clean stop pays it, a catch pays "
        "double, and “No trap” pays nothing."
      </li>
      <li>
        <b>"Flourish. "</b>
        "Raise the arm between the last two beads of a repeat that keeps to the phrase, and "
        "{points_for_a_flourish} more applause is paid with the rest. An arm that's followed by "
        "another repeat earns none, and nor does the one that goes up by itself."
      </li>
      <li><b>"Swap. "</b> "After {dances_in_a_show} dances, the higher score takes the shawl."</li>
    </ol>
    <button class="primary" on.click={on.close()}>"¡Vamos!"</button>
  </dialog.Dialog>
}

view Keys(which: Key) {
  <kbd class="lola">{letter(:lola, which)}</kbd>
  "/"
  <kbd class="mateo">{letter(:mateo, which)}</kbd>
}
