// The file that a design is kept in.
import io
import json
import ./design { Design }

// The screen stands still while a save waits for another program's.
const time_to_wait = 1s

pub data BadDesign { message: Text }

pub type DesignFile {
  path: Path,
  // What the file held when it was last read or written, or none if it's missing.
  contents: List<u8>?,
  // What has been sent to it since. A save that seemed to fail may have left any of these there.
  attempts: List<List<u8>> = [],
  pub readonly design: Design,
}

// A missing file is an empty design.
pub fn DesignFile.open(path: Path) -> DesignFile {
  contents = io.read(path) catch io.Error { reason: :missing, .. } {
    return DesignFile { path, contents: none, design: Design {} }
  }

  design = json.decode_saved<Design>(contents) catch e {
    fail BadDesign {
      message: if e.path.is_empty() { "{e.reason}" } else { "{e.path}: {e.reason}" },
    }
  }

  DesignFile { path, contents, design }
}

pub fn DesignFile.exists(self) -> Bool { @contents is not none }

// Reading can't tell a missing file from a missing folder. This way of asking needs no right to
// read the folder. A path that ends in a slash names a folder itself.
pub fn DesignFile.is_folder_missing(self) -> Bool {
  not @exists()
    and (@path.display().ends_with("/") or FileInfo.open_parent(@path, :read) is :failed(:missing))
}

// Returns whether the file is there, and still holds what was last read or written.
pub fn DesignFile.is_intact(self) -> Bool {
  claim if result {
    any io.read(path, _) returned found { path == @path and @contents == found }
  }

  found = io.read(@path) catch _ { return false }
  @contents == found
}

pub fn encode(design: Design) -> Text { "{json.pretty(json.encode(design))}\n" }

// Replaces the file whole. It fails with `changed` instead of erasing what someone else has saved.
pub fn DesignFile.save(edit self, design: Design) {
  // A design only counts as saved once it has been written.
  claim if succeeds { @design == design and io.update returned _ }
  claim if fails { @design == old @design }

  wanted = encode(design).into_bytes()
  @attempts.push_unique(wanted)
  io.update(@path, wait: time_to_wait, found => {
    if found is some(bytes) and @contents != bytes and not @attempts.any(sent => sent == bytes) {
      fail io.error(@path, :changed)
    }

    wanted
  })

  @contents = wanted
  @attempts.clear()
  @design = design
}
