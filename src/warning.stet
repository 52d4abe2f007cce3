// Tells players that It is after them.
part of playground

const ticks_between_warnings = 15 * second

// A warning of an It in earshot has a forecast, and each It gets their own. A warning from afar is
// one line, and stands for any It who is further off.
type WarningKind = in_earshot(hunter: Id) | from_afar

data Warning { quarry: Id, kind: WarningKind, tick: Int }

// The player has had a warning of this It in earshot, in the last 15 seconds, which is 30 ticks.
spec fn Playground.has_warned(self, quarry: Id, hunter: Id) -> Bool {
  any each in @warnings {
    each.quarry == quarry and each.kind == :in_earshot(hunter) and @now - each.tick < 30
  }
}

// An It is chasing a player who isn't It, and is within 7 steps.
spec fn is_closing_in(hunter: Child, quarry: Child) -> Bool {
  hunter.is_it()
    and hunter.order == :chase(quarry.id)
    and quarry.mind == :player
    and not quarry.is_it()
    and quarry.spot.steps_to(hunter.spot) <= 7
}

spec fn Playground.has_warned_everyone(self) -> Bool {
  every hunter in @children {
    every quarry in @children {
      if is_closing_in(hunter, quarry) { @has_warned(quarry.id, hunter.id) }
    }
  }
}

// Each warning on record was there earlier, or is dated now and has given its player a line to
// read.
spec fn Playground.has_sent_warnings_since(self, earlier: Playground) -> Bool {
  every each in @warnings {
    earlier.warnings.has(each)
      or (each.tick == @now and any i in 0..@notices.size {
        i >= earlier.notices.size and @notices[i].to == each.quarry
      })
  }
}

data Chase { hunter: Id, quarry: Id }

// Whom each It is chasing.
fn Playground.list_chases(self) -> List<Chase> {
  @children.filter_map(each => {
    :chase(quarry) = each.order else return none
    if each.is_it() { Chase { hunter: each.id, quarry } } else { none }
  })
}

// This waits until everybody has moved, or a warning could be stale before it was sent. An It has
// just set off if their chase isn't among `earlier_chases`.
fn Playground.give_warnings(edit self, earlier_chases: [Chase]) {
  claim @has_warned_everyone() and @has_sent_warnings_since(old self)

  now = @now
  @warnings.retain(each => now - each.tick < ticks_between_warnings)
  for at in 0..@children.size {
    invariant identical(@children, old @children) and @now == now
    invariant every each in @warnings { now - each.tick < 30 }
    invariant @has_sent_warnings_since(old self) and (old @notices).is_prefix_of(@notices)
    invariant every i in 0..at {
      every one in @children {
        if is_closing_in(@children[i], one) { @has_warned(one.id, @children[i].id) }
      }
    }

    hunter = @children[at]
    quarry = @children.first_where(each => hunter.is_hunting(each)) else continue
    if quarry.mind != :player { continue }
    has_set_off = not earlier_chases.has(Chase { hunter: hunter.id, quarry: quarry.id })
    if is_in_earshot(hunter.spot, quarry.spot) {
      @warn(quarry, hunter, :in_earshot(hunter.id))
    } else if has_set_off and hunter.mind != :player {
      @warn(quarry, hunter, :from_afar)
    }
  }
}

// Does nothing if the player has had a warning of that kind lately.
fn Playground.warn(edit self, quarry: Child, hunter: Child, kind: WarningKind) {
  proved require kind == :from_afar or is_in_earshot(hunter.spot, quarry.spot)

  if @warnings.any(each => each.quarry == quarry.id and each.kind == kind) { return }
  @warnings.push(Warning { quarry: quarry.id, kind, tick: @now })
  outlook: Text = match kind {
    :in_earshot(_) => commentary.outlook(@book.value, quarry, hunter)
    :from_afar => ""
  }

  @tell(
    quarry.id,
    "{hunter.name} is It, and is after you! ({quarry.spot.bearing_of(hunter.spot)}){outlook}",
  )
}
