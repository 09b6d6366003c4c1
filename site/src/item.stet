// The things of which storage keeps just the last change, from any tab. Each is handled as text.
import json { Json }
import ./design { Design }
import ./journal { Step }
import ./progress { Progress }
import ./puzzle { originals }

// Each try has a key of its own, so neither another tab's save nor damage to one can cost another.
pub type Item = draft | muted | last_opened | steps(saved_as: Text)
pub Item is Json

// The film that was last opened shares its key with the stars.
pub fn Item.key(self) -> Text {
  match self {
    :draft => "draft"
    :muted => "muted"
    :last_opened => "progress"
    :steps(saved_as) => "try/{saved_as}"
  }
}

pub fn item_at(key: Str) -> Item? {
  claim if result is some(item) { item.key() == key }

  if key.strip_prefix("try/") is some(saved_as) { return :steps(saved_as) }
  [Item.draft, :muted, :last_opened].first_where(item => item.key() == key)
}

// Its text until it's first changed.
pub fn Item.blank(self) -> Text {
  match self {
    :draft => json.encode(Design(:square3))
    :muted => "false"
    :last_opened => originals[0].saved_as
    :steps(_) => "[]"
  }
}

// Its text, from what's under its key. That's none if it's damaged.
pub fn Item.read(self, stored: Str) -> Text? {
  match self {
    :draft => json.try_decode<Design>(stored).map(_ => stored)
    :muted => json.try_decode<Bool>(stored).map(_ => stored)
    :steps(_) => json.try_decode<List<Step>>(stored).map(_ => stored)
    :last_opened => {
      saved_as = (try json.try_decode<Progress>(stored)).current_level
      if saved_as.is_empty() { @blank() } else { saved_as }
    }
  }
}
