// Tells the player that a save couldn't be read. The tray and the notebook each have one of these.

// What the player has in place of that save.
pub table StandIn | noun: Str {
  new_one         | "a new one"
  earlier_one     | "an earlier one"
}

// `for_save` is what stands in for the stored save. It's none once that's been saved over.
pub helper loss_notice(for_save: StandIn?) {
  var is_held = false

  // The notice shows while this isn't none.
  pub live stand_in: StandIn? = if @is_held { :new_one } else { for_save }

  // The page may save a new one as it opens, before the player has had time to read the notice.
  // Calling this first keeps the notice up, if it's showing, until it's released.
  pub fn hold() {
    if for_save is not none { @is_held = true }
  }

  pub fn release() { @is_held = false }
}
