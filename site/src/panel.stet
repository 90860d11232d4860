// The panel beside the bench, which has the controls for the stage that the plate is at.
import icons { Icon }
import ./look/scene { Viewing }
import ./session
import ./strokes { Tool }

table advice(tool: Tool) -> Str {
  :needle   => "Scratch through the wax. Only bared copper will be bitten."
  :comb     => "Five lines at once. Bite them long enough and they'll merge."
  :roulette => "Prick the wax with tiny holes, which print as a soft gray."
  :scraper  => "Bare a broad patch. It'll wipe pale, with a dark rim."
  :brush    => "Cover what's deep enough, and the next dip will leave it alone."
  :feather  => "Sweep off the bubbles, or they'll leave pale beads in the lines."
  :rag      => "Rub off the loose ink. Any veil that you leave will print too."
  :roller   => "Roll ink back on wherever you'd like it darker."
}

table picture(tool: Tool) -> icons.Drawing {
  :needle   => icons.pen_tool
  :comb     => icons.menu
  :roulette => icons.grip
  :scraper  => icons.eraser
  :brush    => icons.brush
  :feather  => icons.feather
  :rag      => icons.hand
  :roller   => icons.paint_roller
}

pub view Panel() {
  <aside>
    <section class="stack controls">
      if session.status.stage == :printing { <Prints/> } else { <Tools/> }
    </section>
  </aside>
}

view Tools() {
  <div class="tools" role="group" aria-label="Tools">
    for tool in session.tools {
      <button aria-pressed={tool == session.tool} on.click={session.choose(tool)}>
        <Icon name={picture(tool)}/>
        {tool.label}
      </button>
    }
  </div>
  <p class="muted advice">{advice(session.tool)}</p>
}

view Prints() {
  <div class="row prints" role="group" aria-label="Prints">
    <Shown viewing={:beside_plate} label="Beside the plate"/>
    for k in 0..session.status.print_count {
      <Shown viewing={:print(k)} label={if k == 0 { "Newest print" } else { "{k} before" }}/>
    }
  </div>
  <p class="muted advice">
    "Wipe it another way and print again, or draw to lay new wax and add more lines."
  </p>
}

view Shown(viewing: Viewing, label: Str) {
  <button
    class="small"
    aria-pressed={viewing == session.status.viewing}
    on.click={session.order(:show(viewing))}
  >
    {label}
  </button>
}
