// The file that a design is kept in.
import io
import json
import ./design { Design }

// The screen stands still while a save waits for another program's.
const time_to_wait = 1s

pub data BadDesign { message: Text }

// `contents` is what the file held when it was last read or written, or none if it's missing.
pub type DesignFile { path: Path, contents: List<u8>?, pub readonly design: Design }

// A missing file is an empty design.
pub fn DesignFile.open(path: Path) -> DesignFile {
  contents = io.read(path) catch io.Error { reason: :missing, .. } {
    return DesignFile { path, contents: none, design: Design {} }
  }

  design = json.decode_saved<Design>(contents) catch e {
    fail BadDesign {
      message: if e.path.is_empty() { "{e.reason}" } else { "{e.path}: {e.reason}" },
    }
  }

  DesignFile { path, contents, design }
}

pub fn DesignFile.exists(self) -> Bool { @contents is not none }

pub fn encode(design: Design) -> Text { "{json.pretty(json.encode(design))}\n" }

// Replaces the file whole. It fails with `changed` instead of erasing what someone else has saved.
pub fn DesignFile.save(edit self, design: Design) {
  wanted = encode(design).into_bytes()
  io.update(@path, wait: time_to_wait, found => {
    // A save that seemed to fail may have left what's wanted there already.
    if found is some(bytes) and bytes != wanted and @contents != bytes {
      fail io.error(@path, :changed)
    }

    wanted
  })

  @contents = wanted
  @design = design
}
