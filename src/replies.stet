// Words the replies to an operator. README.md has their layout.
import ./command { CommandId, Pending }
import ./history { Line }
import ./lookups { View }
import ./memory { Held }
import ./utc

pub type Reply = line(Text) | view(Held<View>) | dropped(Held<List<Pending>>)

pub fn ok() -> Reply { :line("ok\n") }

pub fn queued(id: CommandId) -> Reply { :line("ok {id}\n") }

pub fn withdrawn(was_sent: Bool) -> Reply {
  :line(if was_sent { "ok sent\n" } else { "ok unsent\n" })
}

pub fn failed(word: Str) -> Reply { :line("error {word}\n") }

// A reply can take 4 MB, so it's worded a line at a time. If there were no memory to build it
// whole, the operator would never learn which commands were dropped.
pub fn Reply.each_line<E>(self, send: fn(Str) fails E) {
  match self {
    :line(text) => send(text)
    :view(Held { contents: :queue(queue), .. }) => {
      send("ok {queue.pending.size} pending, last acknowledged {queue.last_acknowledged}\n")
      for waiting in queue.pending {
        send(line_for(waiting, if queue.was_sent(waiting.id) { "sent" } else { "waiting" }))
      }
    }
    :view(Held { contents: :history(past), .. }) => {
      heard = past.last_heard.map(utc.format) else "unknown"
      send("ok {past.lines.size} ended, last heard {heard}\n")
      for ended in past.lines { send(history_line_for(ended)) }
    }
    :dropped(Held { contents: commands, .. }) => {
      send("ok {commands.size} dropped\n")
      for dropped in commands { send(line_for(dropped, "dropped")) }
    }
  }
}

fn line_for(listed: Pending, status: Str) -> Text {
  suffix = if listed.deadline is some(due) { "/{utc.format(due)}" } else { "" }
  "{listed.id} {status}{suffix} {listed.setting} {listed.value}\n"
}

fn history_line_for(ended: Line) -> Text {
  outcome = "{utc.format(ended.at)} {ended.ending.name} {ended.reach.name}"
  "{ended.id} {outcome} {ended.setting} {ended.value}\n"
}
