// The scripts that the game has sent, by file.
import shared_state { Table, Visitor }
import ./messages { FileName, LineText, Place, Script }
import ./source { Landing, Source, is_landing }

const max_files = 1000
const max_total_size = 16 << 20

data Kept { source: Frozen<Source>, message_size: Size }

pub type Sources { files: Table<FileName, Kept> = Table(), total_size: Size = 0 }

pub fn Sources.new() -> Sources {
  claim result.is_empty()

  Sources {}
}

pub spec fn Sources.source(self, file: FileName) -> Source? { (try @files.get(file)).source.value }

pub spec fn Sources.is_empty(self) -> Bool {
  every file: FileName { @source(file) is none }
}

// Whether the script's file has its lines if it was kept, or else no source, and the others are as
// they were.
pub spec fn takes_script(before: Sources, after: Sources, script: Script, is_kept: Bool) -> Bool {
  (after.source(script.file) is not none) == is_kept and every file: FileName {
    if file == script.file {
      if after.source(file) is some(kept) { kept.lines == script.lines }
    } else {
      identical(after.source(file), before.source(file))
    }
  }
}

// Whether this file has no source, and the others are as they were.
pub spec fn forgets_source(before: Sources, after: Sources, forgotten: FileName) -> Bool {
  takes_script(before, after, Script { file: forgotten, lines: [] }, is_kept: false)
}

// Whether a breakpoint lands like this.
pub spec fn Sources.agrees(self, at: Place, text: LineText?, landing: Landing) -> Bool {
  if text is some(wanted) and @source(at.file) is some(kept) {
    is_landing(kept.lines, at.line, wanted, landing)
  } else {
    landing == :as_set
  }
}

pub fn Sources.visit_tables(edit self, edit visitor: Visitor) { @files.visit(edit visitor) }

// Replaces the file's source. Returns false if there's no room, and then the file has none.
pub fn Sources.put(edit self, script: Script) -> Bool {
  claim takes_script(old self, self, script, result)

  @forget(script.file)
  if @files.size() >= max_files or @total_size + script.size > max_total_size { return false }
  @total_size += script.size
  @files.put(script.file, Kept {
    source: Frozen.of(Source(script.lines)),
    message_size: script.size,
  })

  true
}

pub fn Sources.forget(edit self, file: FileName) {
  claim forgets_source(old self, self, file)

  size = @files.get(file)?.message_size else return
  @total_size -= size
  @files.remove(file)
}

pub fn Sources.land(self, at: Place, text: LineText?) -> Landing {
  claim @agrees(at, text, result)

  wanted = text else return :as_set
  kept = @files.get(at.file) else return :as_set
  kept.source.land(at.line, wanted)
}
