// What the kernel has in /proc for a process.

pub fn stat_file(id: Int, name: [u8], terminal: Int = 0, started: Int = 500) -> List<u8> {
  concat(["{id} (", name, ") S 1 40 40 {terminal} -1 0 0 0 0 0 0 0 0 0 20 0 1 0 {started} 9 9\n"])
}

// The effective user is root, as it would be in a set-user-ID program.
pub fn status_file(user: Int) -> List<u8> {
  concat(["Name:\tUid: 9", [0xff], "\nPid:\t7\nUid:\t{user}\t0\t0\t0\nGid:\t8\t8\t8\t8\n"])
}
