// The names of devices.

const name_characters = ascii_set("abcdefghijklmnopqrstuvwxyz0123456789_")

fn is_device_name(name: Str) -> Bool {
  1 <= name.size <= 40 and name.bytes.all(byte => name_characters.has(byte))
}

pub type DeviceName = Text where is_device_name(it), "must be 1 to 40 of a-z, 0-9 and _"
