// The state of the interface, and what a parent can do to it. It knows nothing about the screen.
import ./diagnosis { Entry }
import ./typed_line { Refusal }
import ./viewing { Viewing }

// A line that's being typed, for a new problem or in place of an old one.
pub data Draft { text: Text = "", replacing: Size? = none, refusal: Refusal? = none }

pub data App {
  entries: List<Entry> = [],
  selected: Size = 0,
  draft: Draft? = none,
  viewing: Viewing? = none,
}

// An open replay is never out of date with the list.
pub spec fn App.is_consistent(self) -> Bool {
  if @viewing is some(viewing) { viewing.is_from(@entries) } else { true }
}

const sample_lines: List<Text> = [
  "52 - 38 = 26",
  "857 - 392 = 545",
  "503 - 278 = 375",
  "68 - 25 = 43",
  "58 x 7 = 356",
  "47 x 36 = 1452",
  "618 / 6 = 13",
  "947 / 4 = 236 r 3",
]

pub fn entry_of(line: Str) -> Entry {
  (problem, written) = typed_line.read(line)
  Entry(problem, written)
}

pub fn App.add_samples(edit self) {
  for line in sample_lines {
    @entries.push(entry_of(line) catch _ { panic("a sample is wrong") })
  }
}

pub fn App.start_adding(edit self, text: Str) { @draft = Draft { text } }

pub fn App.start_changing(edit self) {
  entry = @entries[@selected]
  @draft = Draft { text: "{entry.problem} = {entry.written}", replacing: @selected }
}

// Returns whether a problem was added or replaced. After a new one the line stays open for the
// next, until a blank one ends it.
pub fn App.submit(edit self) -> Bool {
  // A line that can be read is put in its place, and no other problem is lost, moved or changed.
  claim if old @draft is some(line)
      and not typed_line.is_blank(line.text)
      and entry_of(line.text) returns typed {
    @entries
      == if line.replacing is some(index) {
        (old @entries).with_item_at(index, typed)
      } else {
        old @entries + [typed]
      }
  }

  // Only such a line changes the list.
  claim result
    == (old @draft is some(line)
      and not typed_line.is_blank(line.text)
      and entry_of(line.text) returns _)
  claim result or @entries == old @entries

  edit draft = @draft else return false
  if typed_line.is_blank(draft.text) {
    @draft = none
    return false
  }

  entry = entry_of(draft.text) catch refusal {
    draft.refusal = refusal
    return false
  }

  if draft.replacing is some(index) {
    @entries[index] = entry
    (@selected, @draft) = (index, none)
  } else {
    @entries.push(entry)
    (@selected, @draft) = (@entries.size - 1, Draft {})
  }

  true
}

pub fn App.watch_selected(edit self) {
  claim @viewing is some(viewing) and viewing.index == @selected and viewing.is_from(@entries)

  @viewing = Viewing(@entries, @selected)
}

pub fn App.remove_selected(edit self) {
  claim @entries == (old @entries)[..old @selected] + (old @entries)[old @selected + 1..]

  _ = @entries.remove(@selected)
  if @selected == @entries.size and @selected > 0 { @selected -= 1 }
}
