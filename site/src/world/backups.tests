test "whenever the GPU is lost, the prints come back, and the plate as it lately was" (
  deeds: Deeds,
) {
  var sitting = Sitting { world: blank(8, 6) }
  for deed in [Deed.use(:scraper, 3)] + deeds + [:lose_gpu] { sitting.act(deed) }
}

test "nothing is backed up while a line is drawn or bitten, or while nothing changes" {
  var sitting = Sitting { world: blank(8, 6) }
  for x in 0..50 { sitting.act(:use(:needle, u8(x))) }
  expect sitting.backups == 1

  sitting.act(:enter(:biting))
  for _ in 0..9 { sitting.act(:wait(10)) }
  expect sitting.backups == 2 and sitting.world.status().stage == :biting

  for _ in 0..9 { sitting.act(:wait(10)) }
  expect sitting.backups == 3
}

test "a line is unbitten again if its dip is undone, and only then" {
  (deeds, stake): (List<Deed>, Stake) = each(
    ([:enter(:biting), :wait(5)], :unbitten_lines),
    ([:set_timer(9), :enter(:biting), :wait(25)], :worked_ground),
    ([:enter(:biting), :enter(:drawing), :enter(:biting)], :worked_ground),
    ([:enter(:inking), :enter(:biting)], :some_work),
  )

  var sitting = Sitting { world: blank(8, 6) }
  for deed in [Deed.use(:needle, 3)] + deeds + [:lose_gpu] { sitting.act(deed) }
  expect sitting.world.status().stake == stake and sitting.world.status().stage == :drawing
}

test "a plate that's thrown away doesn't come back, even if the next is drawn on without a pause" {
  var sitting = Sitting { world: blank(8, 6) }
  for deed in [Deed.use(:scraper, 3), :wait(25)] { sitting.act(deed) }
  sitting.world.obey(:new_plate)
  for _ in 0..20 { sitting.act(:use(:needle, 0)) }
  sitting.act(:lose_gpu)
  expect sitting.world.shop.plate.covers.at(7, 3).resist.opening == 0
}

test "the person's prints come back in their order, without the etcher's" {
  var sitting = Sitting { world: blank(8, 6) }
  for k in 0..8 {
    for deed in [Deed.enter(:inking), :wait(15), :use(:rag, u8(k))] { sitting.act(deed) }
    if k == 4 { sitting.world.shop.enter(:printing, maker: :etcher) } else { sitting.act(:print) }
  }

  expect sitting.world.status().print_count == 7 and Set.of(own_prints(sitting.world)).size == 6
  sitting.act(:lose_gpu)
  expect sitting.world.status().print_count == 6
}

fn metals(world: World) -> List<Int> { contents(world).0.map(cell => Int(cell.metal)) }

test "what's burnished outlasts the GPU, a wiping, new ink and a new ground" {
  var sitting = Sitting { world: blank(8, 6) }
  for deed in [draw_line] + short_dip + [:print, :enter(:inking), :wait(31)] { sitting.act(deed) }
  bitten = metals(sitting.world)
  for deed in [Deed.use(:burnisher, 3), :wait(20)] { sitting.act(deed) }
  burnished = metals(sitting.world)
  expect burnished != bitten
  for deed in [Deed.lose_gpu, :wipe, :leave_alone, :use(:roller, 3), :enter(:drawing), dust] {
    sitting.act(deed)
    expect metals(sitting.world) == burnished
  }
}
