// The file that a design is kept in.
import io
import json
import ./design { Design }

pub data BadDesign { message: Text }

// `contents` is what the file held when it was last read or written, or none if it's missing.
pub type DesignFile { path: Path, contents: List<u8>?, pub readonly design: Design }

// A missing file is an empty design.
pub fn DesignFile.open(path: Path) -> DesignFile {
  contents = io.read(path) catch io.Error { reason: :missing, .. } {
    return DesignFile { path, contents: none, design: Design {} }
  }

  design = json.decode_saved<Design>(contents) catch e {
    fail BadDesign {
      message: if e.path.is_empty() { "{e.reason}" } else { "{e.path}: {e.reason}" },
    }
  }

  DesignFile { path, contents, design }
}

pub fn DesignFile.exists(self) -> Bool { @contents is not none }
