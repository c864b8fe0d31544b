// Who did what to a post.
import time { Date }
import widgets/relative_time { RelativeTime }
import ../../share/schedule { Slot }
import ../../src/history { ShownEntry }
import ./words

pub view PostHistory(entries: [ShownEntry], today: Date) {
  <aside class="stack">
    <h2>"History"</h2>
    <ol class="history">
      for i, entry in entries key entries.size - i {
        <li class.withdrawn={entry.change is :marked(:withdrawn) | :lapsed}>
          <p>{describe(entry, today)}</p>
          <small class="muted"><RelativeTime at={entry.at} is_past={true}/></small>
        </li>
      }
    </ol>
  </aside>
}

fn describe(entry: ShownEntry, today: Date) -> Text {
  name = entry.name
  match entry.change {
    :added => "{name} added it."
    :edited => "{name} edited it."
    :moved(from, to) => describe_move(name, Slot.of(from, none), Slot.of(to, none), today)
    :rescheduled(from, to) => describe_move(name, from, to, today)
    :marked(:draft) => "{name} made it a draft again."
    :marked(:withdrawn) => "A change by {name} made it unsafe, so its ready mark was withdrawn."
    :lapsed => "A reveal that it follows was late, so its ready mark was withdrawn."
    :marked(stage) => "{name} marked it {stage.name}."
    :handed_to(editor) => "{name} handed it over to {editor}."
    :made_reveal => "{name} chose it as a reveal."
    :no_longer_reveal => "{name} took a reveal from it, so it now mentions that news."
  }
}

fn describe_move(name: Str, from: Slot?, to: Slot?, today: Date) -> Text {
  if to is none { return "{name} cleared its date." }
  if from is none { return "{name} scheduled it for {words.slot(to, today)}." }
  "{name} moved it from {words.slot(from, today)} to {words.slot(to, today)}."
}
