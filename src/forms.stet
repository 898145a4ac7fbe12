// Learns the forms of a simulator's status messages, from all the rows that it writes in a job.

// What a row had when a line break ended it.
pub type Row =
  | before_enter    // Nothing but the echo, and the break may be Enter's.
  | blank_enter     // The same, on an empty row.
  | bare            // Nothing but the echo, and no Enter was awaited.
  | joined_message  // Some of the echo, and then a message.
  | message
  | other

// What the last rows say about the next.
type Recent = nothing | enter_break | enter_break_and_message | spare_break

pub type Forms {
  // Whether a message has been seen to begin without a line break of its own, and with one.
  pub readonly has_joined: Bool = false,
  pub readonly has_own_break: Bool = false,
  recent: Recent = :nothing,
}

pub fn Forms.new() -> Forms { Forms {} }

pub fn Forms.note(edit self, row: Row) {
  if row == :joined_message { @has_joined = true }

  // In the second case, Enter can explain only one of the two breaks around the message.
  if (@recent, row) is (:spare_break, :message) | (:enter_break_and_message, :bare) {
    @has_own_break = true
  }

  @recent = match row {
    // That may be the break of the Enter before, which a blank line doesn't wait for.
    :blank_enter if @recent == :enter_break_and_message => @recent
    :before_enter | :blank_enter => :enter_break
    :bare => :spare_break
    :message if @recent is :enter_break | :enter_break_and_message => :enter_break_and_message
    :message | :joined_message | :other => :nothing
  }
}
