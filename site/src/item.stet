// The things of which storage keeps just the last change, from any tab. Each is handled as text.
import json { Json }
import ./design { Design }
import ./journal { Step }
import ./progress { Progress }
import ./puzzle { originals }
import ./storage_keys { draft_key, muted_key, progress_key, try_key, try_prefix }

pub type Item = draft | muted | last_opened | steps(saved_as: Text)
pub Item is Json

pub fn Item.key(self) -> Text {
  match self {
    :draft => draft_key
    :muted => muted_key
    :last_opened => progress_key
    :steps(saved_as) => try_key(saved_as)
  }
}

pub fn item_at(key: Str) -> Item? {
  claim if result is some(item) { item.key() == key }

  if key.strip_prefix(try_prefix) is some(saved_as) { return :steps(saved_as) }
  [Item.draft, :muted, :last_opened].first_where(item => item.key() == key)
}

// Its text until it's first changed.
pub fn Item.blank(self) -> Text {
  match self {
    :draft => json.encode(Design(:square3))
    :muted => "false"
    :last_opened => originals[0].saved_as
    :steps(_) => "[]"
  }
}

// Its text, from what's under its key. That's none if it's damaged.
pub fn Item.read(self, stored: Str) -> Text? {
  match self {
    :draft => json.try_decode<Design>(stored).map(_ => stored)
    :muted => json.try_decode<Bool>(stored).map(_ => stored)
    :steps(_) => json.try_decode<List<Step>>(stored).map(_ => stored)
    :last_opened => {
      saved_as = (try json.try_decode<Progress>(stored)).current_level
      if saved_as.is_empty() { @blank() } else { saved_as }
    }
  }
}
