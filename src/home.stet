// The broker's folder, which has its socket and its records.
import error
import file_details
import io
import net
import sockets
import unix

pub fn socket(folder: Path) -> Path { "{folder}/socket" }

// Makes the folder if it's missing, and keeps other brokers out of it until the lock is dropped.
pub fn claim_folder(folder: Path) -> io.Lock {
  io.make_private_folders(folder)
  details = file_details.metadata(folder, true) else fail io.error(folder, :missing)
  if details.user != Process.user() or (details.mode & 0o022) != 0 {
    fail error.other("other users can change {folder.display()}")
  }

  io.lock("{folder}/", 0s) catch io.Error { reason: :busy, .. } {
    fail error.other("another broker is using {folder.display()}")
  }
}

// The pid at the other end, as the kernel gives it, or none unless that's this user's process.
pub fn peer(connection: net.Conn) -> Int? {
  :known(found) = Sockets.peer_credentials(connection) else return none
  if found.user == Process.user() { found.process } else { none }
}
