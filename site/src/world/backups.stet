// Taking a backup, and starting again from one. backlog.stet says when one is due.
part of world

pub fn World.is_backup_due(self, is_visible: Bool) -> Bool {
  @backlog.is_due(@shop.stage, is_visible)
}

// Gives none if the plate isn't the person's.
pub fn World.back_up(edit self) -> (Taken, Stake)? {
  claim (result is none) == (@stake == :nothing) and @made.is_empty()
  claim if result is some((plate, stake)) {
    stake != :nothing
      and backup.has_grids(plate.cells.items(), plate.covers.items(), plate.inks.items(), @shop)
  }

  @finish_strokes()
  @backlog.clear()
  if @stake == :nothing { return none }
  is_dip_beginning = @shop.stage == :biting and @shop.age == 0
  (backup.of(@shop), @backlog.stake_to_keep(@stake, is_dip_beginning))
}

pub fn World.read_prints(self) -> List<KeptPrint> { await backup.read_prints(@shop.prints) }

// The person's plate is as it was at a backup, and nobody is at work on it.
pub fn World.restored(seed: Int, prints: [KeptPrint], plate: Kept, stake: Stake) -> World {
  claim backup.has_grids(plate.cells, plate.covers, plate.inks, result.shop)
    and result.stake == stake
  claim backup.are_copies(prints, result.shop.prints) and not result.etcher.is_busy()

  shop = backup.restore(plate, backup.restore_prints(prints))
  World { shop, scene: Scene(), picture_seed: seed, stake }
}

// ## No change goes unnoticed

spec fn is_noted(now: World, before: World) -> Bool {
  now.backlog.includes(before.backlog)
    and (not now.backlog.is_empty() or is_same_work(now, before))
    and (now.backlog.has_print or has_same_prints(now, before))
}

spec fn has_same_prints(now: World, before: World) -> Bool {
  identical(made_by(now.shop.prints, :person), made_by(before.shop.prints, :person))
}

spec fn is_same_work(now: World, before: World) -> Bool {
  identical(now.shop.plate, before.shop.plate)
    and identical(now.shop.inks, before.shop.inks)
    and now.shop.stage == before.shop.stage
    and now.shop.dips == before.shop.dips
    and now.shop.timer == before.shop.timer
    and now.shop.rolled == before.shop.rolled
    and now.stake == before.stake
}
