// What a guest has yet to be sent, and what happens when they fall behind.
import ./wording

pub const max_outbox_size = 64 << 10

pub type Outbox {
  pub readonly text: Text = "",
  pub readonly is_last: Bool = false,  // If so, the guest's connection ends after this text.
  seated_lines: List<Span> = [],       // where the "Seated" lines are in the text, in order
}

type Span { start: Int, size: Size }

pub fn Outbox.new() -> Outbox { Outbox {} }

// The guest is disconnected if this doesn't fit, even without the Seated lines that are out of
// date.
pub fn Outbox.add(edit self, text: Str) {
  if @is_last { return }
  if not @has_room_for(text) { @keep_only_latest_seated_line() }
  @is_last = not @has_room_for(text)
  @add_line(if @is_last { wording.too_far_behind } else { text })
}

// Other people can cause any number of these, so one never disconnects the guest.
pub fn Outbox.add_seated_line(edit self, line: Str) {
  claim @is_last == old @is_last

  if @is_last { return }
  if not @has_room_for(line) { @drop_seated_lines() }
  @seated_lines.push(Span { start: @text.size, size: line.size + 1 })
  @add_line(line)
}

pub fn Outbox.close(edit self) { @is_last = true }

fn Outbox.has_room_for(self, text: Str) -> Bool { @text.size + text.size <= max_outbox_size }

fn Outbox.add_line(edit self, text: Str) {
  @text.add(text)
  @text.push('\n')
}

// The latest gives the party as it stands, so the guest still needs it.
fn Outbox.keep_only_latest_seated_line(edit self) {
  latest = @seated_lines.pop() else return
  dropped_size = @seated_lines.sum(span => span.size)
  @drop_seated_lines()

  // All that was dropped came before it in the text.
  @seated_lines.push(Span { ..latest, start: latest.start - dropped_size })
}

fn Outbox.drop_seated_lines(edit self) {
  var kept = "", from = 0
  for span in @seated_lines {
    kept.add(@text[from..span.start])
    from = span.start + span.size
  }

  @text = kept + @text[from..]
  @seated_lines.clear()
}
