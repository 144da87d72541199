// The scripts that the game has sent, by file.
import shared_state { Table, Visitor }
import ./messages { FileName, LineText, Place, Script }
import ./source { Landing, Source }

const max_files = 1000
const max_total_size = 16 << 20

data Kept { source: Frozen<Source>, message_size: Size }

pub type Sources { files: Table<FileName, Kept> = Table(), total_size: Size = 0 }

pub fn Sources.new() -> Sources { Sources {} }

pub fn Sources.visit_tables(edit self, edit visitor: Visitor) { @files.visit(edit visitor) }

// Replaces the file's source. Returns false if there's no room, and then the file has none.
pub fn Sources.put(edit self, script: Script) -> Bool {
  if @files.get(script.file)?.message_size is some(size) {
    @total_size -= size
    @files.remove(script.file)
  }

  if @files.size() >= max_files or @total_size + script.size > max_total_size { return false }
  @total_size += script.size
  @files.put(script.file, Kept {
    source: Frozen.of(Source(script.lines)),
    message_size: script.size,
  })

  true
}

pub fn Sources.land(self, at: Place, text: LineText?) -> Landing {
  wanted = text else return :as_set
  kept = @files.get(at.file) else return :as_set
  kept.source.land(at.line, wanted)
}
