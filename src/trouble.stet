// A job that fails is tried again in every round. This logs when that begins and when it ends.
pub type Trouble { reported: Text? = none }

pub fn Trouble.new() -> Trouble { Trouble {} }

pub fn Trouble.report(edit self, message: LogLine) {
  text = "{message}"
  if @reported != text { Log.line(message) }
  @reported = text
}

pub fn Trouble.clear(edit self, message: LogLine) {
  if @reported.take() is not none { Log.line(message) }
}
