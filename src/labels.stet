// The labels that a record arrives with.

pub type Label = Text where is_label(it)

fn is_label(text: Str) -> Bool {
  1 <= text.size <= 100 and text.bytes.all(byte => byte > ' ' and byte != 0x7f)
}

// One kind of event, as one release of one source sends it. Each has a profile of its own.
pub data ProfileKey { source: Label, release: Label, event: Label }

pub ProfileKey is Ordered

// A table can only be walked by the first parts of its keys if they're tuples.
pub type KeyParts = (Label, Label, Label)

pub fn ProfileKey.parts(self) -> KeyParts { (@source, @release, @event) }

pub fn ProfileKey.of_parts(parts: KeyParts) -> ProfileKey {
  ProfileKey { source: parts.0, release: parts.1, event: parts.2 }
}

// A group of profiles.
pub type Scope = everything | source(Label) | release(source: Label, release: Label)
