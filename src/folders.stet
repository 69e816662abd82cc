// The folder of data files, which each sweep finds afresh by its path.
import file_details
import grants
import io
import unix { Metadata }
import ./kernel { DataFile }
import ./links

pub data LinkLeadsOut {}

// `original` is what the path led to at the start.
pub type Folder { pub readonly path: Path, original: io.Stat? }

// Call this before any wait. The C code's sandbox is only given the folder that has this path when
// the program starts, and refuses to open the files of any other.
pub fn Folder.new(path: Path) -> Folder {
  // A folder that can't be used is reported when it's listed.
  Folder { path, original: io.stat(path) catch _ { none } }
}

pub fn Folder.was_replaced(self) -> Bool {
  current = (io.stat(@path) catch _ { none }) else return false
  not (@original is some(original) and original.is_same_file(current))
}

// Describes the file that has this name, or the one that it's a link to.
pub fn Folder.look_up(self, name: Str) -> Metadata? {
  claim if succeeds {
    last file_details.metadata(path, follow) returned found
      and path == @path_of(name)
      and identical(result, found)
      and (follow or found?.kind != :link)
  }

  claim (fails LinkLeadsOut(_)) == links.leads_out returned true
  claim if fails io.Error(_) { file_details.metadata failed _ }

  path = @path_of(name)
  found = try file_details.metadata(path, follow: false)
  if found.kind is not :link { return found }

  // If the link can't be traced, following it gives the reason.
  if (links.leads_out(@path, name) catch _ { false }) { fail LinkLeadsOut {} }
  file_details.metadata(path, follow: true)
}

// The grant is made here because stet can't trace one that's kept in a record.
pub fn Folder.open(self, name: Str) -> DataFile { DataFile.open(grants.readable(@path), name) }

fn Folder.path_of(self, name: Str) -> Path { "{@path}/{name}" }
