// Every sync goes through here. What has failed to sync will also fail to close, and if it's just
// dropped, the runtime prints a line for programmers. So these close it at once.
import io
import system { Disk }

pub fn sync_file(file: io.File) {
  claim if fails { Disk.close called }

  file.sync() catch e {
    _ = Disk.close(file.handle)
    fail e
  }
}

pub fn sync_folder(folder: io.Folder) {
  claim if fails { Disk.close called }

  folder.sync() catch e {
    _ = Disk.close(folder.handle)
    fail e
  }
}
