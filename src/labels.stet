// The labels that a record arrives with.

pub type Label = Text where is_label(it)

fn is_label(text: Str) -> Bool {
  1 <= text.size <= 100 and text.bytes.all(byte => byte > ' ' and byte != 0x7f)
}

// One kind of event, as one release of one source sends it. Each has a profile of its own.
pub data ProfileKey { source: Label, release: Label, event: Label }

pub ProfileKey is Ordered
