// The names of devices, and the ids of their documents.

const name_characters = ascii_set("abcdefghijklmnopqrstuvwxyz0123456789_")

fn is_device_name(name: Str) -> Bool {
  1 <= name.size <= 40 and name.bytes.all(byte => name_characters.has(byte))
}

pub type DeviceName = Text where is_device_name(it), "must be 1 to 40 of a-z, 0-9 and _"

pub const max_number = 1_000_000_000

// A device numbers all of its documents in one series, which starts at 1.
pub type Number = Int where 1 <= it <= max_number

// Written as "van1-17". A driver can work one out offline, from the name and number on a paper.
pub data DocumentId { device: DeviceName, number: Number }

pub DocumentId is Shown {
  fn text(self) -> Text { "{@device}-{@number}" }
}

pub DocumentId is FromText {
  misfit = "must be a device's name and a number, as in van1-17"

  fn read(text: Str) -> DocumentId? {
    (device, digits) = text.cut('-')
    number = try (try digits).to_int()
    DocumentId { device: try DeviceName.of(device), number: try Number.of(number) }
  }
}
