// What's given up when no more files can be opened, since new lines matter most. A log can do
// without two kinds of open file: those that it has left, and those that it hasn't begun.
part of follower

// Lasts for one round.
pub type FileShortage { has_stopped_a_log: Bool = false }

pub fn FileShortage.new() -> FileShortage { FileShortage {} }

// Call this when a log's turn fails. If it ran out of files, it closes those that it has left at
// once, so that the logs after it can have their turns.
pub fn FileShortage.note_failure(edit self, failure: io.Error, edit follower: Follower) {
  if failure.reason is not :too_many { return }
  follower.left.close_all(follower.name)
  @has_stopped_a_log = true
}

// Call this for each log at the end of the round. An empty log never fails just by keeping its file
// open, so it has to make room for the ones that did.
pub fn FileShortage.make_room(self, edit follower: Follower) {
  if @has_stopped_a_log { follower.unread.stop_keeping_open() }
}
