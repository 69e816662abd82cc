// The folder of data files, which each sweep finds afresh by its path.
import io

// `original` is what the path led to at the start.
pub type Folder { pub readonly path: Path, original: io.Stat? }

// Call this before any wait. The C code's sandbox is only given the folder that has this path when
// the program starts, and refuses to open the files of any other.
pub fn Folder.new(path: Path) -> Folder {
  // A folder that can't be used is reported when it's listed.
  Folder { path, original: io.stat(path) catch _ { none } }
}

pub fn Folder.was_replaced(self) -> Bool {
  current = (io.stat(@path) catch _ { none }) else return false
  not (@original is some(original) and original.is_same_file(current))
}

// Describes the file that has this name, or the one that it's a link to.
pub fn Folder.look_up(self, name: Str) -> io.Stat? {
  claim before io.stat(path) { path == @path_of(name) }
  claim if succeeds { last io.stat returned found and identical(result, found) }
  claim fails == io.stat failed _

  io.stat(@path_of(name))
}

fn Folder.path_of(self, name: Str) -> Path { "{@path}/{name}" }
