// The panel beside the bench, which has the controls for the stage that the plate is at.
import browser
import icons { Icon }
import ../ground { Ground }
import ../look/scene { Viewing }
import ../scales { Reading, in_grams }
import ../strokes { Brush, Tool }
import ../workshop { steps_per_second }
import ./frames
import ./ledger
import ./saving
import ./session
import ./toolbox

table advice(tool: Tool, ground: Ground) -> Str {
  :needle    | :wax => "Scratch through the wax. Only bared copper will be bitten."
  :needle    | _    => "Rosin is bitten to a tone all over. Scratch a line, or stop out the whites."
  :comb      | _    => "Five lines at once. Bite them long enough and they'll merge."
  :roulette  | :wax => "Prick the wax with tiny holes, which print as a soft gray."
  :roulette  | _    => "Prick tiny holes through the grains and any stop-out."
  :scraper   | _    => "Bare a broad patch. It'll wipe pale, with a dark rim."
  :brush     | :wax => "Cover what's deep enough, and the next dip will leave it alone."
  :brush     | _    => "Paint out the whites and dip. Then paint out the pale grays, and dip again."
  :feather   | _    => "Sweep off the bubbles, or they'll leave pale beads in the lines."
  :rag       | _    => "Rub off the loose ink. Any veil that you leave will print too."
  :roller    | _    => "Roll ink back on wherever you'd like it darker."
  :burnisher | _    => "Rub the metal smooth to lighten a tone or lose a slip. Each pass does more."
}

table picture(tool: Tool) -> icons.Drawing {
  :needle    => icons.pen_tool
  :comb      => icons.menu
  :roulette  => icons.grip
  :scraper   => icons.eraser
  :brush     => icons.brush
  :feather   => icons.feather
  :rag       => icons.hand
  :roller    => icons.paint_roller
  :burnisher => icons.sparkles
}

pub view Panel() {
  <aside>
    <section class="stack controls">
      if session.status.is_browsing { <OldPrints/> } else { <Controls/> }
    </section>
    <figure>
      <canvas
        id="loupe"
        role="img"
        aria-label="A close view of the plate, over a cut through it"
        on.mount={frames.show_loupe_on(element)}
      ></canvas>
      <figcaption class="muted">"Under the loupe, and cut along the dashes"</figcaption>
    </figure>
    if ledger.reading is some(reading) { <Ledger reading={reading}/> }
  </aside>
}

view Controls() {
  if session.status.stage.is_covered { <Grounds/> }
  if session.status.stage == :printing { <Prints/> } else { <Tools/> }
  if session.status.stage.is_covered { <Dips/> }
  if session.status.stage == :inking {
    <button on.click={session.order(:wipe)}>"Wipe it for me"</button>
    <button class="primary next" on.click={session.order(:enter(:printing))}>"Pull a print"</button>
  }
}

view Grounds() {
  <div class="choices grounds" role="group" aria-label="Ground">
    for ground in Ground.all {
      <button
        class="small"
        aria-pressed={ground == session.status.laid.ground}
        disabled={session.status.stage != :drawing}
        on.click={session.lay(ground)}
      >
        {ground.label}
      </button>
    }
  </div>
}

view Tools() {
  <div class="tools" role="group" aria-label="Tools">
    for tool in toolbox.tools {
      <button aria-pressed={tool == toolbox.tool} on.click={toolbox.choose(tool)}>
        <Icon name={picture(tool)}/>
        {tool.label}
      </button>
    }
  </div>
  if session.status.stage.is_covered { <Brushes/> }
  <p class="muted advice">{advice(toolbox.tool, session.status.laid.ground)}</p>
}

view Brushes() {
  <div class="choices brushes" role="group" aria-label="Width of the stop-out brush">
    <span class="muted"><Icon name={picture(:brush)}/></span>
    for brush in Brush.all {
      <button
        class="small"
        aria-pressed={brush == toolbox.brush}
        disabled={session.status.stage != :drawing}
        on.click={toolbox.choose_brush(brush)}
      >
        "{brush.width} cells"
      </button>
    }
  </div>
}

fn print_label(newer: Size) -> Text {
  if newer == 0 { "Newest print" } else { "{newer} before" }
}

view Prints() {
  <div class="row prints" role="group" aria-label="Prints">
    <Shown viewing={:beside_plate} label="Beside the plate"/>
    for k in 0..session.status.print_count { <Shown viewing={:print(k)} label={print_label(k)}/> }
  </div>
  <p class="muted advice">
    "Wipe it another way and print again, or draw to lay new wax and add more lines."
  </p>
  <Save/>
}

view OldPrints() {
  <div class="row prints" role="group" aria-label="Prints">
    for k in 0..session.status.print_count {
      <button
        class="small"
        autofocus={k == 0}
        aria-pressed={session.status.viewing == :print(k)}
        on.click={session.order(:browse(k))}
      >
        {print_label(k)}
      </button>
    }
  </div>
  <p class="muted advice">"The plate will be just as you left it."</p>
  <Save/>
  <button class="primary" on.click={session.go_back()}>"Go back"</button>
}

view Save() {
  <button on.click={saving.save_print()}><Icon name={icons.download}/>"Save this print"</button>
  <canvas hidden width="1752" height="1392" on.mount={saving.draw_prints_on(element)}></canvas>
}

view Shown(viewing: Viewing, label: Str) {
  <button
    class="small"
    aria-pressed={viewing == session.status.viewing}
    on.click={session.order(:show(viewing))}
  >
    {label}
  </button>
}

const timer_seconds = [1, 3, 6, 10, 20, 40]

fn in_seconds(steps: Size) -> Text { "{(F64(steps) / F64(steps_per_second)).to_fixed(1)} s" }

view Dips() {
  <div class="choices timer" role="group" aria-label="Time for a dip">
    for seconds in timer_seconds {
      <Timer steps={seconds * steps_per_second} label="{seconds} s"/>
    }
    <Timer steps={none} label="By eye"/>
  </div>
  if session.status.stage == :biting {
    <button class="primary next" on.click={session.order(:enter(:drawing))}>
      "Lift it out" <span class="number" role="timer">{in_seconds(session.status.dip)}</span>
    </button>
  } else {
    <button class="primary next" on.click={session.order(:enter(:biting))}>
      "Dip it in the bath"
    </button>
  }
  <p class="muted dips">
    if session.status.dips.is_empty() {
      "No dips are finished yet."
    } else {
      "Dips so far: {session.status.dips.map(in_seconds).join(", ")}"
    }
  </p>
}

view Timer(steps: Size?, label: Str) {
  <button
    class="small"
    aria-pressed={steps == session.status.timer}
    on.click={session.order(:set_timer(steps))}
  >
    {label}
  </button>
}

view Ledger(reading: Reading) {
  <dl class="ledger" aria-label="Copper">
    <div><dt>"In the plate"</dt><dd>{in_grams(reading.plate)}</dd></div>
    <div class="dissolved"><dt>"+ in the bath"</dt><dd>{in_grams(reading.bath)}</dd></div>
    <div class="total"><dt>"= all copper"</dt><dd>{in_grams(reading.total)}</dd></div>
  </dl>
}
