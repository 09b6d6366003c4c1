// The things of which storage keeps just the last change, from any tab.
import json { Json }
import ./design { Design }
import ./journal { Step }
import ./progress { Progress }
import ./puzzle { originals }
import ./storage_keys { draft_key, muted_key, progress_key, try_key, try_prefix }

pub type Item = draft | muted | last_opened | steps(saved_as: Text)
pub Item is Json

// What an item holds. It's decoded as it comes into the tab, and is kept in this form.
pub type Value =
  | draft(Design)
  | muted(Bool)
  | last_opened(saved_as: Text)
  | steps(saved_as: Text, steps: List<Step>)

pub const first_draft = Design(:square3)

pub fn Item.key(self) -> Text {
  match self {
    :draft => draft_key
    :muted => muted_key
    :last_opened => progress_key
    :steps(saved_as) => try_key(saved_as)
  }
}

pub fn item_at(key: Str) -> Item? {
  claim if result is some(item) { item.key() == key }

  if key.strip_prefix(try_prefix) is some(saved_as) { return :steps(saved_as) }
  [Item.draft, :muted, :last_opened].first_where(item => item.key() == key)
}

// Its value until it's first changed.
pub fn Item.blank(self) -> Value {
  claim result.item() == self

  match self {
    :draft => :draft(first_draft)
    :muted => :muted(false)
    :last_opened => :last_opened(originals[0].saved_as)
    :steps(saved_as) => :steps(saved_as, [])
  }
}

// Its value, from what's under its key. That's none if it's damaged.
pub fn Item.read(self, under_key: Str) -> Value? {
  claim if result is some(value) { value.item() == self }

  if self != :last_opened { return @decode(under_key) }

  // This one shares its key with the stars.
  saved_as = (try json.try_decode<Progress>(under_key)).last_opened
  if saved_as.is_empty() { @blank() } else { @decode(saved_as) }
}

pub fn Item.decode(self, text: Str) -> Value? {
  claim if result is some(value) { value.item() == self }

  match self {
    :draft => :draft(try json.try_decode<Design>(text))
    :muted => :muted(try json.try_decode<Bool>(text))
    :last_opened => :last_opened(text)
    :steps(saved_as) => :steps(saved_as, try json.try_decode<List<Step>>(text))
  }
}

pub fn Value.item(self) -> Item {
  match self {
    :draft(_) => :draft
    :muted(_) => :muted
    :last_opened(_) => :last_opened
    :steps(saved_as, _) => :steps(saved_as)
  }
}

pub fn Value.encode(self) -> Text {
  match self {
    :draft(design) => json.encode(design)
    :muted(is_muted) => json.encode(is_muted)
    :last_opened(saved_as) => saved_as
    :steps(_, steps) => json.encode(steps)
  }
}
