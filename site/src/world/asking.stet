// The rule for asking: what the person has at stake, which orders would lose it, and the question
// that the page puts first.
import ../ground { Laid }
import ../strokes { Tool }
import ../workshop { Stage }
import ./orders { Order }

// ## What's at stake

// What the person has put into the plate, where each case includes those before it. A ground is
// worked once they've used a tool on it, and new lines are only in it until they're bitten.
pub type Stake = nothing | some_work | worked_ground | unbitten_lines

pub fn is_worked(stake: Stake) -> Bool { stake is :worked_ground | :unbitten_lines }

// Using a tool never lowers the stake.
pub table after_using(tool: Tool, stake: Stake) -> Stake {
  :needle or :comb or :roulette or :scraper | _                      => :unbitten_lines
  :brush                                    | :nothing or :some_work => :worked_ground
  _                                         | :nothing               => :some_work
  _                                         | _                      => stake
}

// Any change of stage either dips the new lines or takes them off. A ground is worked until it
// goes.
pub fn after_entering(stage: Stage, stake: Stake) -> Stake {
  if stage.is_covered and is_worked(stake) { :worked_ground } else { :some_work }
}

// ## The questions

pub table Loss | question: Str            | detail: Str | answer: Str {
  whole_plate  | "Throw this plate away?" | "Your work on it will be lost. Your prints are kept." | "Throw it away"
  new_lines    | "Take off the wax?"      | "Your newest lines haven't been bitten, so they'll go with it." | "Take it off"
  rosin_lines  | "Take off the rosin?"    | "Your newest lines haven't been bitten, so they'll go with it." | "Take it off"
  new_rosin    | "Take off the rosin?"    | "It hasn't been dipped, so your work on it will be lost." | "Take it off"
  old_ground   | "Lay a new ground?"      | "Your stop-out and any unbitten lines will go with the old one. What's been bitten is kept." | "Lay it"
}

// What an order would throw away for good.
pub table loss_from(order: Order, stake: Stake, laid: Laid) -> Loss? {
  _                                     | :nothing        | _                             => none
  :new_plate or :sketch or :demonstrate | _               | _                             => :whole_plate
  _                                     | :some_work      | _                             => none
  :lay(_, _)                            | _               | _                             => :old_ground
  :enter(:inking)                       | :unbitten_lines | Laid { ground: :wax, .. }     => :new_lines
  :enter(:inking)                       | :unbitten_lines | _                             => :rosin_lines
  _                                     | _               | Laid { ground: :wax, .. }     => none
  :enter(:inking)                       | _               | Laid { is_dipped: false, .. } => :new_rosin
  _                                     | _               | _                             => none
}

// Whether the table might find a loss, once the world has had the person's latest strokes.
pub fn may_cost_work(order: Order) -> Bool {
  claim every stake: Stake {
    every laid: Laid { result or loss_from(order, stake, laid) is none }
  }

  order is :new_plate | :sketch | :demonstrate | :lay(_, _) | :enter(:inking)
}
