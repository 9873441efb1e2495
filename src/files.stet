// Reads the files that digests hold.
import server/attachments { File }
import server/blobs
import ./state { database }

pub fn read(file: File) -> List<u8> {
  var bytes = List<u8>()
  bytes.reserve(file.blob.size)
  blobs.read(database.upload_folder(), file.blob, 0, file.blob.size, chunk => bytes.extend(chunk))
  bytes
}
