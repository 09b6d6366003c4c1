// Keeps this tab's copy of each item, and holds a change until it's saved or another tab makes a
// later one.
import ./holding { Holding }
import ./item { Item, Value, item_at }
import ./news

var holdings = Map.of(stored_items(), item => (item, Holding(stored_value(item) else item.blank())))

// How often each item has been changed in this tab, and has taken another tab's change.
var changes_here = Map<Item, Int>()
var changes_outside = Map<Item, Int>()

// The items whose last change has yet to be written. If that fails, other tabs are told, just once.
var untried = Set<Item>()

pub live unsaved_items = @holdings.keys().filter(item => @holdings[item].unsaved is not none)

// It's none for an item that has never been stored or changed.
pub fn value_of(item: Item) -> Value? { @holdings.get(item)?.shown() }

pub fn times_changed_here(item: Item) -> Int { @changes_here.get(item) else 0 }

pub fn times_changed_outside(item: Item) -> Int { @changes_outside.get(item) else 0 }

pub fn change(value: Value) {
  item = value.item()
  reread(item)
  if value == @holdings[item].stored { news.tell_of_change(value) }
  @holdings[item].change(value)
  @changes_here.get_or_insert(item, 0) += 1
  _ = @untried.add(item)
}

// Has `write` save an item's change, unless another tab has made a later one.
pub fn save(item: Item, write: fn()) {
  is_first_try = @untried.swap_remove(item)
  reread(item)
  value = copy (@holdings[item].unsaved else return)
  write()
  if stored_value(item) == value {
    @holdings[item] = Holding(value)
  } else if is_first_try {
    news.tell_of_change(value)
  }
}

pub fn reread(item: Item) { see(item, Storage.get(:local, item.key())) }

pub fn reread_all() {
  for item in Set.of(@holdings.keys() + stored_items()) { reread(item) }
}

// Takes in what another tab has put under an item's key. That counts as a change even if it has
// been undone since, as it may be for a tab that was frozen.
pub fn see_change(item: Item, under_key: Text?) {
  see(item, under_key)
  reread(item)
}

// Takes in news of another tab's change, which storage doesn't show.
pub fn hear(value: Value) {
  item = value.item()
  reread(item)
  if @holdings[item].unsaved is not none { note_outside_change(item) }
  @holdings[item].hear(value)
  reread(item)
}

// If an item is damaged, the tab holds on to the last value that it could read.
fn see(item: Item, under_key: Text?) {
  var holding = @holdings.get(item) else Holding(item.blank())
  before = copy holding.stored
  match under_key {
    none => holding.see_emptied(item.blank())
    some(text) => if item.read(text) is some(value) { holding.see(value) }
  }

  @holdings[item] = holding
  if holding.stored != before and holding.unsaved is none { note_outside_change(item) }
}

fn note_outside_change(item: Item) { @changes_outside.get_or_insert(item, 0) += 1 }

fn stored_items() -> List<Item> { Storage.keys(:local).filter_map(key => item_at(key)) }

fn stored_value(item: Item) -> Value? { item.read(try Storage.get(:local, item.key())) }
