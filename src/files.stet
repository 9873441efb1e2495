// Reads the files that digests hold.
import server/attachments { File }
import server/blobs
import ./state { database }

pub fn read(file: File) -> List<u8> { read_part(file, 0, file.blob.size) }

pub fn read_part(file: File, start: Size, end: Size) -> List<u8> {
  var bytes = List<u8>()
  bytes.reserve(end - start)
  blobs.read(database.upload_folder(), file.blob, start, end, chunk => bytes.extend(chunk))
  bytes
}
