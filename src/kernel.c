// The C side of kernel.stet.
#include <errno.h>
#include <fcntl.h>
#include <limits.h>
#include <stdlib.h>
#include <string.h>
#include <sys/stat.h>
#include <sys/sysmacros.h>
#include <unistd.h>
#include "stet.h"

_Static_assert(sizeof(off_t) == sizeof(int64_t), "offsets must have 64 bits");

struct DataFile {
  int descriptor;
};

static StetOutcome fail_with_errno(int number) { return stet_fail("%s", strerror(number)); }

// Stet's text has U+10FE00 + b for each byte b of a path that isn't UTF-8. This undoes that, as
// system.encode_file_name would. It's done here, since the Stet code can't see a grant's path.
static bool encode_path(Text text, char path[PATH_MAX]) {
  const unsigned char *rest = (const unsigned char *)text.data;
  for (size_t size = 0; size < PATH_MAX; size++) {
    bool is_escape = rest[0] == 0xf4 && rest[1] == 0x8f && (rest[2] == 0xba || rest[2] == 0xbb);
    path[size] = is_escape ? (rest[2] & 0x03) << 6 | (rest[3] & 0x3f) : rest[0];
    if (rest[0] == 0) return true;
    rest += is_escape ? 4 : 1;
  }

  return false;
}

static StetOutcome kernel_DataFile_open(Text folder, Text name, StetOutcome ok(DataFile *result)) {
  if (strlen(name.data) != name.size) return fail_with_errno(EINVAL);

  char folder_path[PATH_MAX], file_name[PATH_MAX];
  if (!encode_path(folder, folder_path) || !encode_path(name, file_name)) {
    return fail_with_errno(ENAMETOOLONG);
  }

  int parent = open(folder_path, O_PATH | O_DIRECTORY | O_CLOEXEC);
  if (parent < 0) return fail_with_errno(errno);
  int descriptor = openat(parent, file_name, O_RDONLY | O_NONBLOCK | O_NOCTTY | O_CLOEXEC);
  int open_error = errno;
  close(parent);
  if (descriptor < 0) return fail_with_errno(open_error);

  DataFile *file = malloc(sizeof *file);
  if (!file) abort();
  file->descriptor = descriptor;
  return ok(file);
}

static void kernel_free_DataFile(DataFile *self) {
  close(self->descriptor);
  free(self);
}

static StetOutcome kernel_DataFile_stat(DataFile *self, StetOutcome ok(FileStat result)) {
  struct statx found;
  unsigned wanted = STATX_INO | STATX_BTIME | STATX_SIZE;
  if (statx(self->descriptor, "", AT_EMPTY_PATH, wanted, &found) != 0) {
    return fail_with_errno(errno);
  }

  FileId id = {
      .device = makedev(found.stx_dev_major, found.stx_dev_minor),
      .inode = found.stx_ino,
      .birth_nanos.is_some = (found.stx_mask & STATX_BTIME) != 0,
      .birth_nanos.value = (uint64_t)found.stx_btime.tv_sec * 1000000000 + found.stx_btime.tv_nsec,
  };
  return ok((FileStat){.id = id, .size = found.stx_size});
}

static StetOutcome kernel_DataFile_find_lock(DataFile *self, Span bytes,
                                             StetOutcome ok(LockOrNone result)) {
  // This asks what would block a writer, which a lock of either mode does. In the query and in its
  // answer, a length of 0 reaches to the largest offset.
  struct flock query = {
      .l_type = F_WRLCK,
      .l_whence = SEEK_SET,
      .l_start = bytes.first,
      .l_len = bytes.last == INT64_MAX ? 0 : bytes.last - bytes.first + 1,
  };
  if (fcntl(self->descriptor, F_GETLK, &query) != 0) return fail_with_errno(errno);
  if (query.l_type == F_UNLCK) return ok((LockOrNone){.is_some = false});

  // On a network or FUSE file system, the answer comes from a server.
  if (query.l_start < 0 || query.l_len < 0 || query.l_len - 1 > INT64_MAX - query.l_start) {
    return stet_fail("the file system reported a lock on an impossible range");
  }

  Lock lock = {
      .bytes.first = query.l_start,
      .bytes.last = query.l_len == 0 ? INT64_MAX : query.l_start + (query.l_len - 1),
      .mode = query.l_type == F_RDLCK ? Mode_reading : Mode_writing,
      .process = {.is_some = query.l_pid > 0, .value = query.l_pid},
  };
  return ok((LockOrNone){.is_some = true, .value = lock});
}

static StetOutcome kernel_working_path(StetOutcome ok(Bytes result)) {
  char path[PATH_MAX];
  if (!getcwd(path, sizeof path)) return fail_with_errno(errno);
  return ok(stet_bytes(path, strlen(path)));
}
