// The panel of controls beside the stage.
import icons { Icon }
import ./cast { Volunteer }
import ./chain { Length, longest, shortest }
import ./cord { Knot, Tension, middle, tightest }
import ./looks
import ./report
import ./show { Show }
import ./slider { Slider }
import ./theater

pub view Controls() {
  <Subject/>
  <HerWatch/>
  <TheCord/>
  <Sleepers/>
}

view Subject() {
  live who = theater.chosen

  <section style.accent-color={looks.of(@who).color}>
    <div class="spread">
      <h2>"Aim for"</h2>
      <select
        aria-label="Aim for"
        style.color={looks.of(@who).color}
        value={@who}
        on.change={theater.choose(value)}
      >
        for choice in Volunteer.all { <option value={choice.name}>{choice.title}</option> }
      </select>
    </div>
    // Each volunteer gets a new slider, so that a stroke can't carry over to the next one's chain.
    <ChainSlider key={@who} label="{@who.title}’s chain" knot={@who.knot}/>
    <button
      class="primary"
      on.click={theater.set_grip(:steady(chain.rhythm(theater.chosen_length)))}
    >
      <Icon name={icons.play}/>"Sway at {@who.title}’s rhythm"
    </button>
    <WakeButton/>
  </section>
}

view WakeButton() {
  <button
    class="small"
    disabled={not theater.show.mind_of(theater.chosen).is_asleep()}
    on.click={theater.wake_chosen()}
  >
    <Icon name={icons.bell}/>"Wake {theater.chosen.title}"
  </button>
}

view HerWatch() {
  live reading = match theater.show.hand.grip {
    :steady(rhythm) => "{rhythm} swings a minute"
    :mixed(stronger, weaker) => "{stronger} and {weaker} swings a minute at once"
    :open | :led(_) => "off"
  }

  <section>
    <div class="spread">
      <h2>"The gold watch"</h2>
      <button class="small" disabled={not theater.is_holding} on.click={theater.set_grip(:open)}>
        <Icon name={icons.hand}/>"Let go"
      </button>
    </div>
    <Setting label="Steady sway" reading={@reading} is_stacked={true}>
      <Slider
        aria-label="Steady sway"
        min="50"
        max="160"
        level={theater.tempo}
        on.slide={theater.set_grip(:steady(value))}
      />
    </Setting>
    <ChainSlider label="Her own chain" knot={middle}/>
  </section>
}

table describe(tension: Tension) -> Str {
  0..=2 => "drooping: many answer"
  3..=6 => "slack: a few answer"
  else  => "taut: slow and choosy"
}

view TheCord() {
  live tension = theater.show.cord.tension

  <section>
    <h2>"The cord"</h2>
    <Setting label="Tightness" reading={describe(@tension)}>
      <Slider
        aria-label="Tightness"
        min="0"
        max={tightest}
        level={@tension}
        on.slide={theater.set_tension(value)}
      />
    </Setting>
  </section>
}

view Sleepers() {
  <section>
    <div class="spread">
      <h2 id="tally">"{theater.sleepers.size} of {Volunteer.all.size} asleep"</h2>
      <button class="small" on.click={theater.wake_everyone()}>
        <Icon name={icons.bell_ring}/>"Wake everyone"
      </button>
    </div>
    <small id="sleepers">"So far: {report.names_and_times(theater.sleepers)}."</small>
  </section>
}

view ChainSlider(label: Str, knot: Knot) {
  // The slider changes its own chain, and never moves her hand.
  claim never uses Show.set_grip
  claim never uses Show.set_length except [slide]

  // Nor does it start a new show. To read a var counts as using its first value, though that was
  // made as the page opened. This lets off only that, and no call of `theater.opening_show`.
  claim never uses Show.new except [theater.tape]

  live length = theater.show.cord.watches[knot].length
  live reading = "{@length} cm, prefers {chain.rhythm(@length)} swings a minute"

  fn slide(to: Length) {
    claim theater.tape.shows_only_a_new_length(old theater.tape, knot)
    claim before Show.new() { false }

    theater.set_length(knot, to)
  }

  <Setting label={label} reading={@reading} is_stacked={true}>
    <Slider
      aria-label={label}
      aria-valuetext={@reading}
      min={shortest}
      max={longest}
      level={@length}
      on.slide={slide(value)}
    />
  </Setting>
}

view Setting(label: Str, reading: Str, children: view(), is_stacked: Bool = false) {
  <label>
    <span class="spread" class.stacked={is_stacked}>
      {label} <small class="reading">{reading}</small>
    </span>
    children()
  </label>
}
