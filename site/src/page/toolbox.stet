// Which tool and brush the person has in hand.
import ../strokes { Brush, Tool }
import ../workshop { is_used }
import ./session

// The person's last choice is kept while they're at other stages.
var last_choice = Tool.needle

pub var brush = Brush.medium

// The tools of the stage that the plate is at.
pub live tools = Tool.all.filter(it => is_used(it, session.status.stage))

// The tool that the panel shows as chosen, and that a press uses.
pub live tool = shown_tool(session.status.etchers_tool, @last_choice, @tools)

fn shown_tool(etchers: Tool?, choice: Tool, offered: [Tool]) -> Tool {
  if etchers is some(it) { return it }
  if offered.has(choice) { choice } else { offered.first() else Tool.needle }
}

// The radius of the ring that shows what the tool would cover, if it has one.
pub live reach: F32? = match @tool {
  :brush => @brush.radius()
  :burnisher => @tool.radius
  else => none
}

pub fn choose(choice: Tool) {
  @last_choice = choice
  session.order(:take_over)
}

pub fn choose_brush(choice: Brush) {
  @brush = choice
  choose(:brush)
}

// Gives the tool for a press. A press stops the etcher, so if the panel would then show another
// tool, this one becomes the person's choice.
pub fn pick_up() -> Tool {
  would_change = @tool != shown_tool(none, @last_choice, @tools)
  if would_change and not session.status.is_browsing { @last_choice = @tool }
  @tool
}
