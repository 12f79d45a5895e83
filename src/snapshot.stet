// The home's folder as it was last read or saved. A snapshot is only ever replaced whole, so page 5
// can't fall behind the plan.
import ./checks { SheetChecks }
import ./folder { Loaded, Seen }
import ./menu { Menu }
import ./plan { Plan, offers_menu }

pub type Snapshot {
  pub readonly plan: Plan,
  pub readonly seen: Seen,
  // The lines of page 5.
  pub readonly checks: List<Text>,
  sheet_checks: Frozen<SheetChecks>,
}

// The plan gets `menu`, which is the one that was loaded, or the same one as it was on the screen.
// They may spell an unlisted dish differently, and then page 5 goes by the file.
pub fn Snapshot.new(take loaded: Loaded, take menu: Menu) -> Snapshot {
  claim offers_menu(result.plan, loaded.home.dishes, menu)

  sheet_checks = Frozen.of(SheetChecks.new(loaded.home))
  unlisted = loaded.menu.unlisted_on_offer(loaded.home.dishes)
  assemble(Plan.with_stand_ins(loaded.home, menu), loaded.seen, sheet_checks, unlisted)
}

// `plan` has the same home, and its menu has just been saved.
pub fn Snapshot.after_save(self, take plan: Plan, take seen: Seen) -> Snapshot {
  unlisted = plan.menu.unlisted_on_offer(plan.listed_dishes())
  assemble(plan, seen, @sheet_checks, unlisted)
}

fn assemble(
  take plan: Plan,
  take seen: Seen,
  sheet_checks: Frozen<SheetChecks>,
  unlisted: [Text],
) -> Snapshot {
  checks = sheet_checks.with_unlisted(plan.home.value, unlisted)
  Snapshot { plan, seen, checks, sheet_checks }
}
