// The system calls that std lacks: its `is_locked` gives no range, mode or holder. kernel.c answers
// the ports, which have no operation that could take a lock or change a file.
import glue
import grants
import ./spans { Position, Span }

pub type Mode = reading | writing
pub type ProcessId = Int where it >= 1

// `process` is none if the lock belongs to an open file description, to another machine or to a
// process in another PID namespace.
pub data Lock { bytes: Span, mode: Mode, process: ProcessId? }

// Tells one actual file from another, whatever their names. A removed file's inode number is often
// given to the very next file, so this has its time of birth too, if the file system keeps that.
pub data FileId { device: u64, inode: u64, birth_nanos: u64? }

pub data FileStat { id: FileId, size: Position }

// A file that's open for reading. It's closed when it's dropped.
pub foreign type DataFile

pub port Kernel {
  DataFile.open(folder: grants.Readable, name: Str) readonly -> DataFile fails glue.LibraryError
  DataFile.stat(self) readonly -> FileStat fails glue.LibraryError

  // Returns the whole of one lock that overlaps `bytes`, if any does. It needn't be the lowest.
  DataFile.find_lock(self, bytes: Span) readonly -> Lock? fails glue.LibraryError
}

pub port WorkingFolder {
  // std gives this only to a program that may read all that's in the folder.
  working_path() readonly -> List<u8> fails glue.LibraryError
}
