// Finds out whether a file system supplies storage counts, by trying it.
import file_changes
import ./procfs

// Writes a page to a file with no name, and sees whether this program's own count rises.
pub fn counts_storage(folder: Path) -> Bool {
  file = file_changes.create_unnamed(folder)
  before = procfs.own_total().written
  file.add(List.filled(4096, u8('x')))
  procfs.own_total().written.to_storage > before.to_storage
}
