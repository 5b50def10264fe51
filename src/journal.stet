// The log. Each round says all that's so, and only what wasn't so in the last round is written.
import system

pub type Journal { last_round: Set<Text> = Set(), this_round: Set<Text> = Set() }

pub fn Journal.new() -> Journal { Journal {} }

pub fn Journal.say(edit self, line: Str) {
  if @this_round.add(line) and not @last_round.has(line) {
    Log.line("{Clock.now()} {system.unquoted_line(line)}")
  }
}

pub fn Journal.end_round(edit self) { @last_round = replace(edit @this_round, Set()) }
