import glue
import grants
import ./kernel { DataFile, FileId, FileStat, Kernel, Lock, ProcessId }
import ./spans { Position, Span }

pub fn reader(first: Position, last: Position, process: ProcessId? = 7) -> Lock {
  Lock { bytes: Span { first, last }, mode: :reading, process }
}

pub fn writer(first: Position, last: Position, process: ProcessId? = 7) -> Lock {
  Lock { bytes: Span { first, last }, mode: :writing, process }
}

pub fn file_id(inode: u64) -> FileId { FileId { device: 0xfe00, inode, birth_nanos: none } }

// What a file is like from when it's opened until it's closed.
pub data Visit {
  inode: u64 = 1,
  size: Position = 1000,
  locks: List<Lock>,
  is_refused: Bool = false,
}

// Each open begins the next visit. Like Linux, it answers a query with the first lock in its list
// that overlaps.
pub shared type FakeKernel { pub visits: List<Visit>, pub opened: List<Text> = [] }

pub FakeKernel is Kernel {
  fn open(edit self, _folder: grants.Readable, name: Str) -> DataFile fails glue.LibraryError {
    @opened.push(name)
    if @visits[@opened.size - 1].is_refused {
      fail glue.LibraryError { message: "Permission denied" }
    }

    kernel.fake_file(@opened.size)
  }

  fn stat(self, _file: DataFile) -> FileStat fails glue.LibraryError {
    visit = @visits[@opened.size - 1]
    FileStat { id: file_id(visit.inode), size: visit.size }
  }

  fn find_lock(self, _file: DataFile, bytes: Span) -> Lock? fails glue.LibraryError {
    for lock in @visits[@opened.size - 1].locks {
      if max(lock.bytes.first, bytes.first) <= min(lock.bytes.last, bytes.last) { return lock }
    }

    none
  }
}
