// The words at the foot of the page.
import ./hand { recent_seconds }
import ./mind { swings_to_sleep }

pub view Explanation() {
  <footer>
    <section>
      <h2>"Why does one watch answer?"</h2>
      <p>
        "Every sway gives the cord a small tug, and all twelve watches feel it. For most of them the "
        "tugs come at the wrong moments, and cancel out. For a chain that shares the rhythm, they add "
        "up, like pushes on a swing. That’s resonance. The sparks show which way the motion is going."
      </p>
    </section>
    <section>
      <h2>"Who nods off?"</h2>
      <p>
        "A swing is wide if it passes the marks beside the watch. It takes {swings_to_sleep} in a row, "
        "and a narrow one starts the count again. The strip knows only the last {recent_seconds} "
        "seconds, while a watch remembers for much longer, so the prediction can be wrong."
      </p>
      <p>
        "To wake just one sleeper, aim for them and press the Wake button that has their name. Their "
        "watch stops, and the show goes on."
      </p>
    </section>
    <section>
      <h2>"What else can I do?"</h2>
      <p>
        "Press a volunteer to aim for them, and drag them up or down to change their chain. If the wrong "
        "people keep dropping off, sway more gently or tighten the cord. With the stage focused, "
        <kbd>"←"</kbd>" and "<kbd>"→"</kbd>" sway the watch, and "<kbd>"Space"</kbd>" lets go. "
        <kbd>"1"</kbd>" to "<kbd>"9"</kbd>" take it from far left to far right, so "
        <kbd>"4"</kbd>" and "<kbd>"6"</kbd>" sway it gently."
      </p>
    </section>
    <section>
      <h2>"Can I go back?"</h2>
      <p>
        "Pause at any time, or press "
        <kbd>"P"</kbd>
        " on the stage. Slide Time to see any moment of "
        "the last two minutes, where each letter marks a nod. Play replays what happened, and then "
        "carries on. To try it differently, wake one sleeper or change a chain, the cord, her aim or her "
        "hold while you’re looking back. That replaces all that came after."
      </p>
    </section>
  </footer>
}
