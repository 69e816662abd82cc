import system { FakeDisk }

// A machine with no locks, and a folder named shop that has these files.
pub fn shop_disk(names: [Str]) -> FakeDisk {
  var disk = FakeDisk.new()
  disk.files["/proc/locks"] = []
  for name in names { disk.files["shop/{name}"] = [] }
  disk.files["layouts.csv"] = concat(["file,header,record\na,100,10\n"])
  disk
}
