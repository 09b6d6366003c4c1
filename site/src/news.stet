// Tells other tabs what storage won't show them. other_tabs.stet listens on these channels.
import browser
import json { Json }
import ./item { Item, Value }

data Change { item: Item, text: Text }
Change is Json

// A page doesn't hear its own news, so long as it sends and listens on the same channel object.
pub var changes = BroadcastChannel("changes")
pub var removals = BroadcastChannel("removed films")

// This is for a change that has no room, or that leaves storage as it was. Other tabs would
// otherwise save an earlier change over it.
pub fn tell_of_change(value: Value) { @changes.post_message(message_for(value)) }

fn message_for(value: Value) -> Text {
  json.encode(Change { item: value.item(), text: value.encode() })
}

pub fn read_change(message: Str) -> Value? {
  change = try json.try_decode<Change>(message)
  change.item.decode(change.text)
}

// A tab that has had no room for that film sees no change in storage, and would save it later.
pub fn tell_of_removal(id: Str) { @removals.post_message(id) }
