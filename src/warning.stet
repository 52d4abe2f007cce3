// Tells players that It is after them.
part of playground

const ticks_between_warnings = minute / 4

// `is_near` says that It was in earshot, so that the warning had a forecast.
data Warning { hunter: Id, quarry: Id, is_near: Bool, tick: Int }

// A warning in earshot is held back only by another of the same It. One from further off is held
// back by any other from further off.
fn Warning.holds_back(self, next: Warning) -> Bool {
  @quarry == next.quarry and @is_near == next.is_near and (@hunter == next.hunter or not @is_near)
}

// This waits until everybody has moved, or a warning could be stale before it was sent.
// `earlier_orders` has each child's order from before the tick.
fn Playground.give_warnings(edit self, earlier_orders: [Order]) {
  now = @now
  @warnings.retain(each => now - each.tick < ticks_between_warnings)
  for at in 0..@children.size {
    hunter = @children[at]
    quarry = @children.first_where(each => hunter.is_hunting(each)) else continue
    is_near = is_in_earshot(quarry.spot, hunter.spot)
    has_set_off = hunter.mind != :player and hunter.order != earlier_orders[at]
    if quarry.mind == :player and (is_near or has_set_off) { @warn(quarry, hunter, is_near) }
  }
}

fn Playground.warn(edit self, quarry: Child, hunter: Child, is_near: Bool) {
  warning = Warning { hunter: hunter.id, quarry: quarry.id, is_near, tick: @now }
  if @warnings.any(each => each.holds_back(warning)) { return }
  @warnings.push(warning)
  outlook: Text = if is_near { commentary.outlook(@book.value, quarry, hunter) } else { "" }
  @tell(
    quarry.id,
    "{hunter.name} is It, and is after you! ({quarry.spot.bearing_of(hunter.spot)}){outlook}",
  )
}
