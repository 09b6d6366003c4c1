// Keeps this tab's copy of each item, and holds a change until it's saved or another tab makes a
// later one.
import ./holding { Holding }
import ./item { Item, item_at }
import ./news

var holdings = Map.of(stored_items(), item => (item, Holding(stored_text(item) else item.blank())))

// How often this tab has changed each item.
var changes = Map<Item, Int>()

// How often each item has taken another tab's change in place of this tab's copy.
var outside_changes = Map<Item, Int>()

// How many chances there have been to save what had no room. Whatever saves tries again at each.
pub var chances = 0

pub live unsaved_items = @holdings.keys().filter(item => @holdings[item].unsaved is not none)

pub fn text_of(item: Item) -> Text { @holdings.get(item)?.text() else item.blank() }

pub fn times_changed_outside(item: Item) -> Int { @outside_changes.get(item) else 0 }

pub fn change(item: Item, text: Str) {
  reread(item)
  if text == @holdings[item].stored { news.tell_of_change(item, text) }
  @holdings[item].change(text)
  @changes.get_or_insert(item, 0) += 1
}

pub fn save_all() { @chances += 1 }

// Asks for an item to be saved at each change and each chance, unless another tab has changed it.
pub helper saver(item: Item, on.save) {
  var last_announced = 0

  task save {
    restart on @changes[item], @chances

    reread(item)
    text = copy (@holdings[item].unsaved else return)
    on.save()
    if stored_text(item) == text {
      @holdings[item] = Holding(text)
    } else if @last_announced != @changes[item] {
      @last_announced = @changes[item]
      news.tell_of_change(item, text)
    }
  }
}

pub fn reread(item: Item) { see(item, Storage.get(:local, item.key())) }

pub fn reread_all() {
  for item in Set.of(@holdings.keys() + stored_items()) { reread(item) }
}

// Takes in what another tab has put under an item's key. That counts as a change even if it has
// been undone since, as it may be for a tab that was frozen.
pub fn see_change(item: Item, under_key: Text?) {
  see(item, under_key)
  reread(item)
}

// Takes in news of another tab's change, which storage doesn't show.
pub fn hear(item: Item, text: Str) {
  reread(item)
  if @holdings[item].unsaved is not none { note_outside_change(item) }
  @holdings[item].hear(text)
  reread(item)
}

// If an item is damaged, the tab holds on to the last text that it could read.
fn see(item: Item, under_key: Text?) {
  var holding = @holdings.get(item) else Holding(item.blank())
  before = copy holding.stored
  match under_key {
    none => holding.see_emptied(item.blank())
    some(stored) => if item.read(stored) is some(text) { holding.see(text) }
  }

  @holdings[item] = holding
  if holding.stored != before and holding.unsaved is none { note_outside_change(item) }
}

fn note_outside_change(item: Item) { @outside_changes.get_or_insert(item, 0) += 1 }

fn stored_items() -> List<Item> { Storage.keys(:local).filter_map(key => item_at(key)) }

fn stored_text(item: Item) -> Text? { item.read(try Storage.get(:local, item.key())) }
