// Saves a file on the person's device.

// Without the mark at the start, Excel would garble Bangla names.
pub fn save_sheet(name: Str, text: Str) {
  Files.download(Files.from_bytes(name, "text/csv", "\u{feff}{text}"))
}
