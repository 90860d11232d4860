// What the page says about the world, and draws of it.
part of world

// What the page says about the world. Times are in steps, and `dip` is the one that's under way.
pub data Status {
  stage: Stage = :drawing,
  stake: Stake = :nothing,
  laid: Laid = Laid {},
  dip: Size = 0,
  dips: List<Size> = [],
  timer: Size? = none,
  print_count: Size = 0,
  has_own_prints: Bool = false,
  viewing: Viewing = :beside_plate,
  is_browsing: Bool = false,
  is_demonstrating: Bool = false,
  caption: Text = "",
  etchers_tool: Tool? = none,
}

pub fn World.status(self) -> Status {
  Status {
    stage: @shop.stage,
    stake: @stake,
    laid: @shop.plate.laid,
    dip: if @shop.stage == :biting { @shop.age } else { 0 },
    dips: @shop.dips,
    timer: @shop.timer,
    print_count: @shop.prints.size,
    has_own_prints: @shop.prints.any(print => print.maker == :person),
    viewing: @scene.viewing(),
    is_browsing: @scene.is_browsing(),
    is_demonstrating: @is_demonstrating,
    caption: @etcher.caption,
    etchers_tool: if @etcher.is_busy() { @shop.hand?.tool } else { none },
  }
}

pub fn World.weigh(self) -> gpu.Buffer<Weight> { scales.weigh_rows(@shop.plate.cells) }

// `reach` is the radius of the ring that shows what the person's tool would cover, if it has one.
pub fn World.draw(
  self,
  surface: Surface,
  reach: F32?,
  canvas: HTMLCanvasElement,
  loupe: HTMLCanvasElement,
) {
  is_free = not @is_hand_taken() and not @scene.is_browsing()
  @scene.draw(@shop, surface, if is_free { reach } else { none }, canvas, loupe)
}

pub fn World.draw_print(self, canvas: HTMLCanvasElement) { @scene.draw_print(@shop, canvas) }
