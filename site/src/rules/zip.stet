// Writes a ZIP archive whose files are stored as they are (PKWARE's APPNOTE, section 4.3).
import crc

pub data Member { name: Text, content: Text }

const version = 20
const has_utf8_names = 0x800

// It's 1 January 1980, the earliest that a ZIP can give, so the same files make the same archive.
const date = 0x21

pub fn archive(members: [Member]) -> List<u8> {
  var bytes = List<u8>(), directory = List<u8>()
  for member in members {
    description = describe(member)

    directory.put_le32(0x02014b50)
    directory.put_le16(version)
    directory.extend(description)
    directory.grow_by(10, 0)  // It has no comment, disk number or attributes.
    directory.put_le32(u32(bytes.size))
    directory.extend(member.name)

    bytes.put_le32(0x04034b50)
    bytes.extend(description)
    bytes.extend(member.name)
    bytes.extend(member.content)
  }

  start = bytes.size
  bytes.extend(directory)
  bytes.put_le32(0x06054b50)
  bytes.put_le32(0)  // It's all on the first disk.
  bytes.put_le16(u16(members.size))
  bytes.put_le16(u16(members.size))
  bytes.put_le32(u32(directory.size))
  bytes.put_le32(u32(start))
  bytes.put_le16(0)  // It has no comment.
  bytes
}

// The fields that come both before a file's content and in the directory.
fn describe(member: Member) -> List<u8> {
  var fields = List<u8>()
  fields.put_le16(version)
  fields.put_le16(has_utf8_names)
  fields.put_le16(0)  // It isn't compressed.
  fields.put_le16(0)  // The time is midnight.
  fields.put_le16(date)
  fields.put_le32(crc.crc32(0, member.content))
  fields.put_le32(u32(member.content.size))
  fields.put_le32(u32(member.content.size))
  fields.put_le16(u16(member.name.size))
  fields.put_le16(0)  // It has no extra field.
  fields
}
